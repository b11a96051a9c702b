
339337812 14481 10 5 11198
