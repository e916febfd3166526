absolute 0.01
any-order
