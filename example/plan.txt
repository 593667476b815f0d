test protons
write 55aa
read p1.bin
read p2.bin

test heavy ions
write 00
read h1.bin
read h2.bin
