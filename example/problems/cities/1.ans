서울 37.57
부산 35.18
