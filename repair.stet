// Finds the cheapest token insertions and deletions that let a parser continue after an error.
