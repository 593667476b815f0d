test protons
write 55aa
read p1.bin
read p2.bin

test heavy ions
write 00
fluence 2e6
read h1.bin
fluence 1e6
read h2.bin
