# Helpers for the scripts that run the built program, $PROGRAM. Each starts in an empty folder.

# Prints the records in $2 once for each number from 1 to $1, which takes the place of each #.
repeat() {
  awk -v count="$1" -v step="$2" 'BEGIN {
    pieces = split(step, piece, "#")
    for (i = 1; i <= count; i++) {
      for (p = 1; p < pieces; p++) printf "%s%d", piece[p], i
      print piece[pieces]
    }
  }'
}

# Turns the tests' shorthand (src/shorthand.tests) into records, with `;` or a new line between
# them. It fails on an op that it doesn't know, or on a word that it has no member for.
to_json() {
  tr ';' '\n' | awk '
    function quoted(text) { return "\"" text "\"" }
    function operand(word) { return word ~ /^(null|-?[0-9]+)$/ ? word : quoted(word) }
    function refuse(problem) { print "to_json: " problem ": " $0 > "/dev/stderr"; exit 1 }
    BEGIN {
      members["input"] = members["new"] = ""
      members["set"] = members["assert"] = members["print"] = members["return"] = "value"
      members["add"] = members["sub"] = members["mul"] = members["div"] = "left right"
      members["less"] = members["equal"] = "left right"
      members["load"] = "field object"
      members["store"] = "field object value"
      members["jump"] = "label"
      members["branch"] = "label if"
      members["label"] = members["function"] = "name"
      members["call"] = "function"
    }
    NF {
      at = $2 == "=" ? 3 : 1
      op = $at
      if (!(op in members)) refuse("unknown op")
      record = "{\"op\":" quoted(op) (at == 3 ? ",\"to\":" quoted($1) : "")
      named = split(members[op], names, " ")
      if (NF - at < named) refuse("too few words")
      for (i = 1; i <= named; i++) record = record "," quoted(names[i]) ":" operand($(++at))
      rest = ""
      while (at < NF) {
        item = split($(++at), pair, ":") == 2 ? quoted(pair[1]) ":" operand(pair[2]) : operand($at)
        rest = rest (rest == "" ? "" : ",") item
      }
      if (op == "new") record = record ",\"fields\":{" rest "}"
      else if (op == "call") record = record ",\"args\":[" rest "]"
      else if (op == "function") record = record ",\"params\":[" rest "]"
      else if (rest != "") refuse("too many words")
      print record "}"
    }'
}

# Runs a command, saves what it prints in the files out and err, and checks its exit code. That's
# 124 if `timeout` stopped it.
expect_exit() {
  expected_code=$1
  shift
  code=0
  "$@" > out 2> err || code=$?
  if [ "$code" != "$expected_code" ]; then
    echo "$*: expected exit code $expected_code, but got $code: $(cat err)"
    exit 1
  fi
}

expect_text() {
  grep -qF -- "$2" "$1" || { echo "no '$2' in $1, which ends: $(tail -c 1000 "$1")"; exit 1; }
}

# Analyzes the shorthand on standard input, which is described by $2, in at most $1 seconds. Its
# report must have no warnings, and must have the text in $3.
expect_quick() {
  echo "$2"
  to_json > program
  expect_exit 0 timeout "$1" "$PROGRAM" program
  expect_text out "$3"
}
