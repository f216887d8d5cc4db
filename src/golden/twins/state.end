
2745976594 14054 21 2 5400
