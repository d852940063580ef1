# 7 enters the crash handler, 50 is the allocator, and 1 is main.
crash-1: 50 51 7 17 42 1
crash-2: 52 7 50 7 17 42 60 1
crash-3: 17 42 1
crash-4: 50 51 1
