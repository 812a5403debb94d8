# Two aligners run side by side, and then a third process merges their output.
file /ref/genome.idx 900000000
file /reads/lane1.fq 600000000
file /reads/lane2.fq 400000000
folder /results

# start seconds thread call
0.00  0.01  100  mkdir /scratch
0.01  0     100  fork 101
0.01  0     100  fork 102

0.02  0.01  101  open /ref/genome.idx r = 3
0.02  0.01  102  open /ref/genome.idx r = 3
0.03  5     101  read 3 900000000 = 900000000
0.03  10    102  read 3 900000000 = 900000000
10.0  0.04  101  open /reads/lane1.fq r = 4
10.1  0.01  102  open /reads/lane2.fq r = 4
10.1  3.3   101  read 4 1000000000 = 600000000
10.2  5.4   102  read 4 1000000000 = 400000000
18.6  0.01  102  open /scratch/2.part wct = 5
18.7  1.1   102  write 5 200000000 = 200000000
19.8  0.01  102  rename /scratch/2.part /scratch/lane2.bam
19.9  0     102  exit
22.0  0.01  101  open /scratch/1.part wct = 5
22.1  1.7   101  write 5 300000000 = 300000000
23.8  0.01  101  rename /scratch/1.part /scratch/lane1.bam
23.9  0     101  exit

0.01  23.89 100  wait 101                        # A wait is listed where it returned.
23.9  0     100  wait 102
23.9  0     100  fork 103
23.9  0.01  103  open /scratch/1.part wct = 3    # The name is reused for a new file.
24.0  0.01  103  open /scratch/lane1.bam r = 4
24.1  1.7   103  read 4 1000000000 = 300000000
25.8  0     103  close 4
25.8  0.01  103  open /scratch/lane2.bam r = 4   # So is the descriptor.
25.9  1.1   103  read 4 1000000000 = 200000000
28.0  2.8   103  write 3 500000000 = 500000000
30.8  0.01  103  fsync 3
30.9  0.01  103  rename /scratch/1.part /results/sample.bam
31.0  0     103  exit
