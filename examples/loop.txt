 line  instruction            possible values
    2  box = new()            -> box {object@2}
    3  box.item = 6           box {object@2}
    4  n = box.item           box {object@2} -> n {6}
         without collection:  box {object@2} -> n {null, 0, 6}
    5  share = 42 / n         n {6} -> share {7}
         without collection:  n {null, 0, 6} -> share {7}
    6  box.item = 0           box {object@2}
    7  again = input          -> again {any integer}
    8  if again jump to 2     again {any integer}
    9  return share           share {7}

No warnings: no run of this program can go wrong.

False warnings that collection eliminated: 2
  line 5: n may be null, but an integer is needed
  line 5: n may be 0, which can't be a divisor

Stored states: 1 (1 without collection)
