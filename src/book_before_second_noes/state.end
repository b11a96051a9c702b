
1899114204 24476 37 2 5869
