# Integers only, so there is no tolerance.
