expect "{GridError.not_finite(2, 1)}" == "the sounding in column 2 of row 1 isn't finite"
expect "{GridError.wrong_size(2, 4, 3)}" == "3 soundings don't make a grid of 2 columns and 4 rows"
