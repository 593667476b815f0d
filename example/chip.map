# Two banks of 32 rows. Each row has four bytes, with their bits interleaved.
size 256
bank a7
row a6..a2
column b2..b0 a1 a0
