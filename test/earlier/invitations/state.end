
2129872936 9026 13 2 5611
