
1729256012 6951 14 2 4443
