
3554868536 2472 11 2 1396
