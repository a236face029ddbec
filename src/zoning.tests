expect numbered_in_order([7, 2, 7, 5]) == [0, 1, 0, 2]
