
3076099913 5540 10 2 3624
