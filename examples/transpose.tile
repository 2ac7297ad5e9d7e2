# A matrix transpose: 32 lanes go along each row, and then down each column.
tile 32 by 32
field value 4
budget 4224

read rows for i in 0..32: value[i][lane]
read columns for i in 0..32: value[lane][i]
