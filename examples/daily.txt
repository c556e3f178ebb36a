....#.....#....
....#.....#....
....#.....#....
s..............
###...#....####
.....#...#.....
....#...#......
...#..set..#...
......#...#....
.....#...#.....
####....#...###
..............s
....#.....#....
....#.....#....
....#.....#....
