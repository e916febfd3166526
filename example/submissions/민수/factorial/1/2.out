25852016738884978212864
