 line  instruction               possible values
    1  n = input                 -> n {any integer}
    2  e = new(tag: 1, size: 4)  -> e {object@2}
    3  if n jump to 6            n {any integer}
    4  e = new(tag: 2)           -> e {object@4}
    6  t = e.tag                 e {object@2, object@4} -> t {1, 2}
    7  c = t == 1                t {1, 2} -> c {0, 1}
    8  if c jump to 11           c {0, 1}
    9  return e                  e {object@4}
   11  x = e.size                e {object@2} -> x {4}
   12  x = x * x                 x {4} -> x {16}
   13  return x                  x {16}

No warnings: no run of this program can go wrong.

False warnings that collection eliminated: 0

Stored states: 2 (2 without collection)
