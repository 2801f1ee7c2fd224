
1323501218 2624 10 2 1968
