# An in-place FFT of 4,096 complex values. Stage s pairs the records that differ in bit s.
array 4096
field z 8

read butterflies for s in 0..12 for w in 0..64 for h in 0..2: z[((32*w + lane) >> s << (s + 1)) + (32*w + lane) % (1 << s) + (h << s)] group 16
