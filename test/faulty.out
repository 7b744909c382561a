Cartons: 12 in 3 layers
  A15C  4 x 3  10
  half  3 x 2   2

Layers, from the bottom up:
  Layer  Pattern                   Cartons  Least support  Bridging
      1  full                            6           100%         0
      2  part mirrored left-right        4           100%         3
      3  top turned 180                  2            50%         1

Support: 1 carton with less than 75%
  layer 3, A15C at row 1, column 5: 6 of 12 squares (50%), needs 9

Towers: 3 that nothing ties together
  rows 1-3, columns 1-4: 1 carton in layer 1
  rows 1-6, columns 5-12: 10 cartons in layers 1-3
  rows 4-6, columns 1-4: 1 carton in layer 1

Air channels: 5 open from bottom to top
  row 2, columns 2-3: 2 squares through vent holes
  row 2, column 6: 1 square through vent holes
  row 2, column 11: 1 square through vent holes
  row 5, columns 2-3: 2 squares through vent holes
  row 5, column 6: 1 square through vent holes
  layer 2 blocks 4 squares open below it
  layer 3 blocks 1 square open below it
  note: no air reaches 5 cartons

Air from above (o open, x blocked higher up, # blocked by the bottom layer):
  ############
  #oo##ox##xo#
  ############
  ############
  #oo##ox##xx#
  ############

Result: FAIL (poor support, separate towers)
