25852016738884976640000
