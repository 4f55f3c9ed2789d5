2x1 3000 3000
2x1 3000 30