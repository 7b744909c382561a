# A mixed load. One top carton overhangs the part layer, and two bottom cartons are left loose.
pallet 12 x 6
minimum support 75%
carton A15C 4 x 3
carton half 3 x 2

layer full
  +--++--++--+
  |oo||oo||oo|
  +--++--++--+
  +--++--++--+
  |oo||oo||oo|
  +--++--++--+

layer part
  +-++-+......
  |o||o|......
  |o||o|......
  +-++-+......
  +o++o+......
  +-++-+......

layer top
  .+--+.......
  .|oo|.......
  .+--+.......
  ....+--+....
  ....|oo|....
  ....+--+....

stack
  full
  part mirrored left-right
  top turned 180
