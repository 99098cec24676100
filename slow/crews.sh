#!/bin/sh
# Times a line of 100 operators and 25,000 garments, with each way of training them. It takes over a
# minute, so the gate only runs a smaller one. Run it in the package's folder.
set -eu

stet build --lib c sewline.stet -o dist/c
cc -O2 -iquote dist/c hosts/c/size_test.c dist/c/sewline_rt.c dist/c/libsewline.a -pthread -lm -o dist/size_test
dist/size_test 25000 > dist/crews.txt
cat dist/crews.txt
grep -q '^All-rounders: idle at 1291713641 ms' dist/crews.txt
grep -q '^Zones: idle at 1346697208 ms' dist/crews.txt
