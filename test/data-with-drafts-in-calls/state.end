
3624613271 28014 130 2 2017
