
1528735621 7621 12 2 5396
