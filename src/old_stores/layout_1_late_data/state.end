
366345571 4575 14 2 3839
