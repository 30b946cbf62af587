 line  instruction             possible values
    1  empty = box(null)       -> empty {object@7}
    2  full = box(6)           -> full {object@7}
    3  n = full.item           full {object@7} -> n {6}
         without collection:   full {object@7} -> n {null, 6}
    4  n = n * 7               n {6} -> n {42}
         without collection:   n {null, 6} -> n {42}
    5  return n                n {42}

    6  function box(item)
    7  made = new(item: item)  item {null, 6} -> made {object@7}
    8  return made             made {object@7}

No warnings: no run of this program can go wrong.

False warnings that collection eliminated: 1
  line 4: n may be null, but an integer is needed

Stored states: 5 (5 without collection)
