# Positions are loaded as pairs, and masses by themselves.
tile 32 by 24
field x 4
field y 4
field mass 4
budget 9600

read positions for i in 0..24: x, y[lane][i]
read blocks for i in 0..8: mass[4*i + lane/8][lane%8]
read columns for i in 0..24: mass[lane][i] times 2
