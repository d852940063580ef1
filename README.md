# Crash Stack Squeezer

Compacts wrapper frames and recursion out of call stacks, and groups the crashes that are left alike.
