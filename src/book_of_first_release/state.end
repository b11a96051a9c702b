
651466405 23667 39 2 5277
