ignore 900-999  # wrappers
retain 950      # the sandbox's entry point matters
same 42 43      # two copies of one function
