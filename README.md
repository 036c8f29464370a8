# levelmap
A map of maps to any fixed depth, with named levels, a count at every branch, and branches that vanish when they empty.
