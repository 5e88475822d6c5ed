#!/bin/sh
# A single run has to end, though a writer never leaves its renamed log. This takes over a minute.
# Run it in an empty folder, with the built program's path in PROGRAM.
set -e
mkdir -p farm/T1
echo b > farm/T1/wt.log
timeout 120 sh -c 'while echo a; do sleep 0.1; done' >> farm/T1/wt.log.1 &
writer=$!
trap 'kill $writer 2> /dev/null || true' EXIT
sleep 1

status=0
timeout 100 "$PROGRAM" farm out --once --linger 1s || status=$?
test $status = 1

kill $writer
wait $writer || true
"$PROGRAM" farm out --once --linger 1s
cat farm/T1/wt.log.1 farm/T1/wt.log > written
cut -f 4 out/archive.tsv | cmp - written
