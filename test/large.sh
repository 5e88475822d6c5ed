#!/bin/sh
# Gathers a backlog, with a gzipped part and a 30 MB line, and then a wide farm.
set -e
lines=${LINES_TO_WRITE:-3000000}

mkdir -p farm/T1
seq -f 'rpm=14.2 kw=1830 wind=9.4 sample=%.0f' 1 "$lines" > written
head -c 30000000 /dev/zero | tr '\0' x >> written
echo >> written
split -l $((lines / 3 + 1)) written part
gzip -1 < partaa > farm/T1/wt.log.2.gz
mv partab farm/T1/wt.log.1
mv partac farm/T1/wt.log
"$PROGRAM" farm out --once

# This copy lacks the last line, which has been read already.
head -n -1 farm/T1/wt.log > farm/T1/wt.log.0
: > farm/T1/wt.log
"$PROGRAM" farm out --once
cut -f 3- out/archive.tsv | grep -a '^line' | cut -f 2- | cmp - written

for turbine in $(seq 200); do
  mkdir -p "wide/T$turbine"
  for n in $(seq 20 -1 1); do printf 'banner\n%s\n' "$n" > "wide/T$turbine/wt.log.$n"; done
  echo banner > "wide/T$turbine/wt.log"
done
(ulimit -S -n 1024 && "$PROGRAM" wide wide-out --once)
test "$(cut -f 3 wide-out/archive.tsv | grep -c line)" = 8200
