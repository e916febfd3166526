absolute 1e-6
relative 1e-6
