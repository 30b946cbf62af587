#!/bin/sh
# Tests the output and exit codes of the built program, $PROGRAM.
set -eu
. "$(dirname "$0")/helpers.sh"

echo '{"op":"return","value":7}' > in
expect_exit 0 "$PROGRAM" in
expect_text out 'return 7'

expect_exit 2 "$PROGRAM" missing
expect_text err 'no such file or folder'

expect_exit 0 "$PROGRAM" --help
expect_text out usage

# 30,000 calls of one factory, in 90,000 records. Each object dies before the next is made.
awk 'BEGIN {
  for (i = 1; i <= 30000; i++) {
    print "{\"op\":\"call\",\"to\":\"b\",\"function\":\"box\",\"args\":[" i "]}"
    print "{\"op\":\"load\",\"to\":\"n\",\"object\":\"b\",\"field\":\"item\"}"
    print "{\"op\":\"div\",\"to\":\"n\",\"left\":1,\"right\":\"n\"}"
  }
}' > calls
cat >> calls <<'END'
{"op":"return","value":null}
{"op":"function","name":"box","params":["item"]}
{"op":"new","to":"made"}
{"op":"store","object":"made","field":"item","value":"item"}
{"op":"return","value":"made"}
END
expect_exit 0 "$PROGRAM" calls
expect_text out 'b {object@90003} -> n {30000}'
expect_text out 'False warnings that collection eliminated: 29999'
expect_text out 'Stored states: 60001 '
expect_exit 0 timeout 30 "$PROGRAM" --call-depth 0 calls
expect_text out 'b {object@90003} -> n {any integer but 0}'
expect_text out 'Stored states: 30002 '

# Each of 40 functions calls the next twice, so there are a trillion chains of calls.
awk 'BEGIN {
  for (i = 1; i <= 40; i++) {
    call = "{\"op\":\"call\",\"function\":\"f" i "\",\"args\":[]}"
    print call
    print call
    print "{\"op\":\"return\",\"value\":null}"
    print "{\"op\":\"function\",\"name\":\"f" i "\",\"params\":[]}"
  }
  print "{\"op\":\"return\",\"value\":null}"
}' > chains
expect_exit 3 "$PROGRAM" chains
expect_text out 'state limit of 100000'
expect_text out 'nothing is known to be safe. Try a larger --max-states or a smaller --call-depth.'
expect_exit 0 "$PROGRAM" --call-depth 1 chains
expect_text out 'Stored states: 239 (239 without collection)'

# Each of 100 functions calls five of the next ten, and holds an object of its own while it does.
awk 'BEGIN {
  print "{\"op\":\"call\",\"function\":\"f1\",\"args\":[null]}"
  print "{\"op\":\"return\",\"value\":null}"
  for (i = 1; i <= 100; i++) {
    print "{\"op\":\"function\",\"name\":\"f" i "\",\"params\":[\"a\"]}"
    print "{\"op\":\"new\",\"to\":\"b\",\"fields\":{\"next\":\"a\"}}"
    for (j = 1; j <= 5; j++) {
      callee = i + 1 + (i * 7 + j * 3) % 10
      if (callee <= 100) print "{\"op\":\"call\",\"function\":\"f" callee "\",\"args\":[\"b\"]}"
    }
    print "{\"op\":\"return\",\"value\":\"b\"}"
  }
}' > layers
expect_exit 0 timeout 30 "$PROGRAM" --call-depth 1 layers
expect_text out 'no run of this program can go wrong'

# Objects from 4,000 lines are passed to one function, which returns each to all of its callers.
awk 'BEGIN {
  for (i = 1; i <= 4000; i++) {
    print "{\"op\":\"new\",\"to\":\"b\"}"
    print "{\"op\":\"call\",\"function\":\"same\",\"args\":[\"b\"]}"
  }
}' > callers
cat >> callers <<'END'
{"op":"return","value":null}
{"op":"function","name":"same","params":["item"]}
{"op":"return","value":"item"}
END
expect_exit 0 timeout 30 "$PROGRAM" --call-depth 0 callers
expect_text out 'Stored states: 4002 '

# Writes a program that starts with the records in $1, and goes on with 100,000 or so loads, tests
# and branches. Those in $2 come before each branch on c, with their # replaced by its number. Each
# branch has an exit of its own, so nothing merges.
write_guards() {
  START=$1 STEP=$2 awk 'BEGIN {
    count = int(100000 / (split(ENVIRON["STEP"], lines, "\n") + 1))
    print ENVIRON["START"]
    for (i = 1; i <= count; i++) {
      step = ENVIRON["STEP"]
      gsub(/#/, i, step)
      print step
      print "{\"op\":\"branch\",\"if\":\"c\",\"label\":\"l" i "\"}"
    }
    print "{\"op\":\"return\",\"value\":null}"
    for (i = 1; i <= count; i++) {
      print "{\"op\":\"label\",\"name\":\"l" i "\"}"
      print "{\"op\":\"return\",\"value\":\"t\"}"
    }
  }' > guards
}

list='{"op":"label","name":"more"}
{"op":"input","to":"n"}
{"op":"new","to":"o","fields":{"item":"n","next":"o"}}
{"op":"branch","if":"n","label":"more"}
{"op":"input","to":"key"}'

# A switch on one field. Each case has to fit all the tests before it.
write_guards "$list" '{"op":"load","to":"t","object":"o","field":"item"}
{"op":"less","to":"c","left":"t","right":-#}
{"op":"branch","if":"c","label":"below#"}
{"op":"jump","label":"case#"}
{"op":"label","name":"below#"}
{"op":"return","value":null}
{"op":"label","name":"case#"}
{"op":"equal","to":"c","left":"t","right":#}'
expect_exit 0 timeout 10 "$PROGRAM" guards
expect_text out 't {11111}'
write_guards "$list" '{"op":"load","to":"t","object":"o","field":"item"}
{"op":"equal","to":"c","left":"t","right":#}'
expect_exit 0 timeout 10 "$PROGRAM" guards
expect_text out 't {33333}'

# A walk down a list, which is safe only because each step is tested.
write_guards "$list" '{"op":"load","to":"o","object":"o","field":"next"}
{"op":"equal","to":"c","left":"o","right":null}'
expect_exit 0 timeout 10 "$PROGRAM" guards
expect_exit 1 timeout 10 "$PROGRAM" --no-learning guards

# A search, in which one key is compared with thousands of values and is narrowed at each exit.
write_guards "$list" '{"op":"load","to":"o","object":"o","field":"next"}
{"op":"load","to":"t","object":"o","field":"item"}
{"op":"less","to":"t","left":"t","right":5}
{"op":"equal","to":"c","left":"t","right":"key"}'
expect_exit 1 timeout 10 "$PROGRAM" guards

# A walk down a list that ends in a sentinel.
ended='{"op":"new","to":"end"}
{"op":"set","to":"o","value":"end"}'"
$list"
write_guards "$ended" '{"op":"load","to":"o","object":"o","field":"next"}
{"op":"equal","to":"c","left":"o","right":"end"}'
expect_exit 0 timeout 10 "$PROGRAM" guards
expect_exit 1 timeout 10 "$PROGRAM" --no-learning guards

# A search of it for a key that may be the sentinel. Each match shows that the key is a cell, which
# says nothing of the earlier values.
write_guards "$ended"'
{"op":"load","to":"key","object":"o","field":"next"}' '{"op":"load","to":"o","object":"o","field":"next"}
{"op":"equal","to":"c","left":"o","right":"key"}
{"op":"equal","to":"d","left":"c","right":0}
{"op":"branch","if":"d","label":"miss#"}
{"op":"load","to":"t","object":"key","field":"next"}
{"op":"assert","value":"t"}
{"op":"return","value":"key"}
{"op":"label","name":"miss#"}'
expect_exit 1 timeout 10 "$PROGRAM" guards
expect_text out 'key {object@5}'

if [ -w /dev/full ]; then
  expect_exit 4 sh -c '"$PROGRAM" in > /dev/full'
  expect_text err 'the output is incomplete'
fi
