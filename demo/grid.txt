#...
....
....
...#
