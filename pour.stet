// Plans the pour of a tall concrete wall, for a planning program in C.

import ./src/schedule
