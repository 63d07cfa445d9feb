# abduce
Works backward from observations, through if-then rules, to the cheapest sets of assumptions that would account for them.
