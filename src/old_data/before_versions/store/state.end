
1031553335 5374 10 2 3399
