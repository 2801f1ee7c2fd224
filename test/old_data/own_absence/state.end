
4071180856 3008 12 2 2203
