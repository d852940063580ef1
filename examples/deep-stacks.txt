# 5 is abort, 900 to 999 are wrappers, and 1 is main.
crash-1: 5 17 901 42 60 1
crash-2: 5 17 42 61 62 1
crash-3: 5 17 43 60 1
crash-4: 70 71 70 71 70 71 70 71 70 71 70 71 70 71 70 71
crash-5: 30 71 70 902 71 70 71 70 71 70 71 70 71 70 71 70 71 70 71
crash-6: 70 71 70 71 1
