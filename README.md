# pour
A library that plans the pour of a tall concrete wall, for a planning program in C.
