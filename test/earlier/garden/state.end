
1481645463 7373 11 2 5365
