0.500000
