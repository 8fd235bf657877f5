
20433933 5346 16 2 4012
