{
  "bag_size": 60,
  "map": [
    "    ..............######",
    "  ..................####",
    " .......####..........##",
    "........#..#............",
    "........####............",
    "H.......................",
    "=.............55555555..",
    "=.............55555555..",
    "=   ......##..55555555..",
    "=   ......##............",
    "=     ....##............",
    "=           ##      11",
    "=====......====.......",
    "     ......    .......",
    "     ......    ......."
  ]
}
