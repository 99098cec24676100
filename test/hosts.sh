#!/bin/sh
# Builds the library for C, and runs README.md's example and the C programs in hosts/c/. It runs in
# the package's folder.
set -eu

stet build --lib c sewline.stet -o dist/c
for source in sewline_rt sewline_try; do
  cc -O2 -c "dist/c/$source.c" -o "dist/$source.o"
done

compile() {
  cc -O2 -Wall -Wextra -Werror -iquote dist/c "$1" dist/sewline_rt.o dist/sewline_try.o \
    dist/c/libsewline.a -pthread -lm -o "dist/$(basename "$1" .c)"
}

# README.md's example has to print what README.md says that it does.
sed -n '/^```c$/,/^```$/p' README.md | sed '1d;$d' > dist/example.c
compile dist/example.c
dist/example > dist/example.txt
sed -n 's/^It prints `\(.*\)`\.$/\1/p' README.md | diff - dist/example.txt

compile hosts/c/api_test.c
dist/api_test

compile hosts/c/planner.c
dist/planner > dist/planner.txt
sed -n 's/^  The last day: //p' dist/planner.txt > dist/verdicts.txt
diff - dist/verdicts.txt <<'END'
balanced
not balanced, since the handover points keep shifting
too few handovers to judge
steady, but held up by waiting
balanced
END

# README.md quotes these.
sed -n 's/ shirts in 40 hours$//p' dist/planner.txt > dist/output.txt
diff - dist/output.txt <<'END'
Slowest to fastest: 1156
Fastest to slowest: 720
Fixed stations: 844
Six people and slow sleeves: 1632
The same with a spare there: 1908
END

sed -n 's/^  Most waiting: //p' dist/planner.txt > dist/waiting.txt
diff - dist/waiting.txt <<'END'
set sleeves, for 31.9 hours
run collar, for 0.6 hours
END

grep -qx '  A spare helps most at set sleeves' dist/planner.txt

compile hosts/c/size_test.c
dist/size_test
