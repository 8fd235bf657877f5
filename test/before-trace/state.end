
1886971476 6247 16 2 4837
