
1551525088 9021 16 2 5363
