
2153291509 8528 14 2 5396
