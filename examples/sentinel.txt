 line  instruction             possible values
    1  end = new()             -> end {object@1}
    2  h = end                 end {object@1} -> h {object@1}
    4  v = input               -> v {any integer}
    5  h = new(v: v, next: h)  v {any integer} h {object@1, object@5} -> h {object@5}
    6  g = input               -> g {any integer}
    7  if g jump to 4          g {any integer}
    8  s = 0                   -> s {0}
   10  c = h == end            h {object@1, object@5} end {object@1} -> c {0, 1}
   11  if c jump to 17         c {0, 1}
   12  v = h.v                 h {object@5} -> v {any integer}
   13  s = s + v               s {any integer} v {any integer} -> s {any integer}
   14  h = h.next              h {object@5} -> h {object@1, object@5}
   15  jump to 10              reached
   17  return s                s {any integer}

No warnings: no run of this program can go wrong.

False warnings that collection eliminated: 0

Stored states: 3 (3 without collection)
