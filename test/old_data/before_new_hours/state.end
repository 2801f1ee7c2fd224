
2106441983 3287 15 2 2159
