2x1 3000 3000
1x2 3000 3000
