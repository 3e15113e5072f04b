Mon 11 Jan: 23, 26
Tue 12 Jan: 24 25
