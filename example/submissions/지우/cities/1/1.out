부산 35.18
서울 37.567
