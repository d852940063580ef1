ignore 900-999
through 5
depth 2
overflow 16
