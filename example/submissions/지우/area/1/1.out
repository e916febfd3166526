0.500001
