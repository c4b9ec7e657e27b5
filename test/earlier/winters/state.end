
247202064 7343 12 2 5220
