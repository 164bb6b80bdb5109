# Sundaes Down the Counter

A sliding contest along a soda counter, played against the computer in a terminal.
