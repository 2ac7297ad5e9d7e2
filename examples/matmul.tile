# An operand of a half-precision matrix multiply. Each lane loads 16 bytes, 8 lanes at a time.
tile 128 by 64
field a 2
budget 16384

read rows for i in 0..32: a[4*i + lane/8][lane%8 * 8] wide 8 group 8
read fragments for m in 0..8 for k in 0..4: a[16*m + lane%16][16*k + lane/16 * 8] wide 8 group 8 times 4
