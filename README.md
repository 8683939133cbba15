# ochiai

Ranks program parts, flags or inputs by their association with failing runs.
