# Helpers for the scripts that run large programs through the built one, $PROGRAM. Those are written
# in the tests' shorthand (src/shorthand.tests), with `;` or a new line between records.

# Prints the records in $2 once for each number from 1 to $1, which takes the place of each #.
repeat() {
  awk -v count="$1" -v step="$2" 'BEGIN {
    pieces = split(step, piece, "#")
    for (i = 1; i <= count; i++) {
      for (p = 1; p < pieces; p++) printf "%s%d", piece[p], i
      print piece[pieces]
    }
  }'
}

to_json() {
  tr ';' '\n' | awk '
    function quoted(text) { return "\"" text "\"" }
    function operand(word) { return word ~ /^(null|-?[0-9]+)$/ ? word : quoted(word) }
    BEGIN {
      members["set"] = members["assert"] = members["print"] = members["return"] = "value"
      members["add"] = members["less"] = members["equal"] = "left right"
      members["load"] = members["store"] = "field object value"
      members["jump"] = members["branch"] = "label if"
      members["label"] = members["function"] = "name"
      members["call"] = "function"
    }
    NF {
      at = $2 == "=" ? 3 : 1
      op = $at
      record = "{\"op\":" quoted(op) (at == 3 ? ",\"to\":" quoted($1) : "")
      named = split(members[op], names, " ")
      for (i = 1; i <= named && at < NF; i++) record = record "," quoted(names[i]) ":" operand($(++at))
      rest = ""
      while (at < NF) {
        item = split($(++at), pair, ":") == 2 ? quoted(pair[1]) ":" operand(pair[2]) : operand($at)
        rest = rest (rest == "" ? "" : ",") item
      }
      if (op == "new") record = record ",\"fields\":{" rest "}"
      if (op == "call") record = record ",\"args\":[" rest "]"
      if (op == "function") record = record ",\"params\":[" rest "]"
      print record "}"
    }'
}

# Analyzes the program on standard input, which is described by $2, in at most $1 seconds. Its
# report must have no warnings, and must have the text in $3.
expect_quick() {
  to_json > program
  code=0
  timeout "$1" "$PROGRAM" program > out || code=$?
  [ "$code" != 124 ] || { echo "$2: took more than $1 s"; exit 1; }
  [ "$code" = 0 ] || { echo "$2: expected exit code 0, but got $code"; exit 1; }
  grep -qF -- "$3" out || { echo "$2: expected '$3' in the report"; exit 1; }
}
