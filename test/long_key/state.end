
1903057508 2298 9 2 1535
