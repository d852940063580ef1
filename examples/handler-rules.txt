handler 7
depth 2
