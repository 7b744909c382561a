# 400 x 300 mm cartons on a 1200 x 1000 mm pallet. One square is 100 mm.
pallet 12 x 10
minimum support 75%
carton A15C 4 x 3

layer A
  +-++-++-++-+
  |o||o||o||o|
  |o||o||o||o|
  +-++-++-++-+
  +--++--++--+
  |oo||oo||oo|
  +--++--++--+
  +--++--++--+
  |oo||oo||oo|
  +--++--++--+

stack
  repeat 2: A, A turned 180
