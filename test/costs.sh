#!/bin/sh
# Tests that large programs take the built program, $PROGRAM, seconds and not minutes. They're
# written in the tests' shorthand (src/shorthand.tests), with `;` between records.
set -eu

# Prints the records in $2 once for each number from 1 to $1, which takes the place of each #.
repeat() {
  awk -v count="$1" -v step="$2" 'BEGIN {
    pieces = split(step, piece, "#")
    for (i = 1; i <= count; i++) {
      for (p = 1; p < pieces; p++) printf "%s%d", piece[p], i
      print piece[pieces]
    }
  }'
}

to_json() {
  tr ';' '\n' | awk '
    function quoted(text) { return "\"" text "\"" }
    function operand(word) { return word ~ /^(null|-?[0-9]+)$/ ? word : quoted(word) }
    BEGIN {
      members["set"] = members["assert"] = members["print"] = members["return"] = "value"
      members["add"] = members["less"] = members["equal"] = "left right"
      members["load"] = members["store"] = "field object value"
      members["jump"] = members["branch"] = "label if"
      members["label"] = members["function"] = "name"
      members["call"] = "function"
    }
    NF {
      at = $2 == "=" ? 3 : 1
      op = $at
      record = "{\"op\":" quoted(op) (at == 3 ? ",\"to\":" quoted($1) : "")
      named = split(members[op], names, " ")
      for (i = 1; i <= named && at < NF; i++) record = record "," quoted(names[i]) ":" operand($(++at))
      rest = ""
      while (at < NF) {
        item = split($(++at), pair, ":") == 2 ? quoted(pair[1]) ":" operand(pair[2]) : operand($at)
        rest = rest (rest == "" ? "" : ",") item
      }
      if (op == "new") record = record ",\"fields\":{" rest "}"
      if (op == "call") record = record ",\"args\":[" rest "]"
      if (op == "function") record = record ",\"params\":[" rest "]"
      print record "}"
    }'
}

# Analyzes the program on standard input, which is described by $2, in at most $1 seconds. Its
# report must have no warnings, and must have the text in $3.
expect_quick() {
  to_json > program
  code=0
  timeout "$1" "$PROGRAM" program > out || code=$?
  [ "$code" != 124 ] || { echo "$2: took more than $1 s"; exit 1; }
  [ "$code" = 0 ] || { echo "$2: expected exit code 0, but got $code"; exit 1; }
  grep -qF -- "$3" out || { echo "$2: expected '$3' in the report"; exit 1; }
}

# Makes $1 class objects, and leaves `o` as an object from any of as many lines, with the fields in
# $2. Then it tests `o` against each class by the records in $3.
class_tests() {
  repeat "$1" 'K# = new'
  echo 'z = input'
  repeat "$1" 'c = equal z #; branch make# c'
  echo 'return 0'
  repeat "$1" "label make#; o = new $2; jump go"
  echo 'label go'
  repeat "$1" "$3; branch is# c"
  echo 'return 0'
  repeat "$1" 'label is#; return o'
}

class_tests 2000 'cls:K#' 'k = load cls o; c = equal k K#' |
  expect_quick 15 'a chain of class tests' 'o {object@12001}'

# Loading a field again should cost little more than the first load, whatever the field holds, and
# whatever has happened to the objects in between.
while read -r fields tests; do
  class_tests 1500 "$(echo "$fields" | tr , ' ')" "$tests" |
    expect_quick 15 "repeats of $tests" 'o {object@9001}'
done <<'END'
cls:K#         k = load cls o; c = equal K# k
cls:K#         p = set o; k = load cls p; k = load cls o; c = equal k K#
cls:K#,size:#  s = load size o; k = load cls o; c = equal k K#
cls:K#         k = load cls o; store seen K# 1; c = equal k K#
cls:K#         k = load cls o; store cls K# 1; c = equal k K#
cls:K#         k = load cls o; x = new cls:k; c = equal k K#
tag:#          t = load tag o; c = equal t #
tag:#          t = load tag o; c = less t #; branch low# c; c = equal t #; jump on#; label low#; return 0; label on#
END

# Each step also narrows the field of another object that `o` may be, so no two repeats read alike.
{
  echo 'n = input'
  repeat 1500 'K# = new item:n'
  repeat 1500 'c = equal n #; branch make# c'
  echo 'return 0'
  repeat 1500 'label make#; o = set K#; jump go'
  echo 'label go; t = load item o'
  repeat 1500 'x = load item K#; branch on# x; return 0; label on#; t = load item o; c = equal t #; branch is# c'
  echo 'return 0'
  repeat 1500 'label is#; return t'
} | expect_quick 15 'repeats of a field that keeps being narrowed' 't {1500}'

# Starts with the records in $2, and runs those in $3 for each index up to $1. They jump to ok# to go
# on. Each step then leaves if n equals $4. There's no merge, and no branch narrows an earlier x.
unrolled_loop() {
  echo "n = input; $2"
  repeat "$1" "$3; return null; label ok#; c = equal n $4; branch done# c"
  echo 'return null'
  repeat "$1" 'label done#; return n'
}

unrolled_loop 25000 '' 'x = input; c = less x n; branch ok# c' '#' |
  expect_quick 15 'an unrolled loop' 'n {25000}'

# A branch that narrows no earlier value should cost little, however many were compared with its
# operand. This tries each way of comparing, on values that come from the records in $3.
expect_quick_comparisons() {
  while read -r prefix tests; do
    unrolled_loop 12000 "$2" "$3; $tests" "$prefix#" |
      expect_quick 15 "$1, with $tests" "n {${prefix}12000}"
  done <<'END'
10   c = less x n; branch ok# c
10   c = less n x; c = equal c 0; branch ok# c
10   c = less x n; branch below# c; return null; label below#; branch ok# x
-10  c = less n x; branch ok# c
-10  c = less x n; c = equal c 0; branch ok# c
10   c = equal x n; c = equal c 0; branch ok# c
END
}

expect_quick_comparisons 'inputs' '' 'x = input'
expect_quick_comparisons 'nonzero inputs' '' 'x = input; branch set# x; return null; label set#'
expect_quick_comparisons 'inputs above a limit' 'low = input' \
  'x = input; c = less low x; branch above# c; return null; label above#'
expect_quick_comparisons 'listed integers' \
  'two = set 1; g = input; branch got g; two = set 2; label got' 'x = add two #'

next='x = load item o; o = load next o; branch cell# o; return null; label cell#'
expect_quick_comparisons 'nonzero items' \
  'label more; x = input; branch keep x; return 0; label keep; o = new item:x next:o
   g = input; branch more g' "$next"
expect_quick_comparisons 'nine tags' \
  "label more; o = new item:-1 next:o
   $(repeat 8 'g = input; branch skip# g; o = new item:# next:o; label skip#')
   g = input; branch more g" "$next"
