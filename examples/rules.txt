ignore 900-999  # wrappers
