# The 16-byte reads keep four columns together, so the column reads can't be fully spread out.
banks 16
lanes 16
tile 16 by 16
field value 4
budget 1024

read quads for i in 0..4: value[4*i + lane/4][lane%4 * 4] wide 4 group 4
read columns for i in 0..16: value[lane][i]
