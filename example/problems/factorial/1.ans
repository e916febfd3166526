120
