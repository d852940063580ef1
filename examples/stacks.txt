# The crashing frame comes first. 900 to 999 are wrappers, and 1 is main.
crash-1: 17 901 42 902 1
crash-2: 17 42 1
crash-3: 17 42 43 42 43 42 43 1
crash-4: 18 950 42 1
crash-5: 17 903 42 903 42 1
crash-6: 17 42 43 1
crash-7: 60 950 1
crash-8: 60 1
crash-9: 901 902 902
