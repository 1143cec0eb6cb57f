
3578252250 2356 9 2 1872
