#!/bin/sh
# On a real disk, a log goes on beside one that may not be read, and beside a busy lock file.
set -e
mkdir -p farm/T1

# Root may read anything, unless it gives that up.
limited=
if [ "$(id -u)" = 0 ]; then limited='setpriv --bounding-set -dac_override,-dac_read_search'; fi
echo visit > farm/T1/service.log
chmod 0 farm/T1/service.log
if ! $limited true || $limited cat farm/T1/service.log > /dev/null 2>&1; then
  echo "no file can be forbidden here" > "$SKIP_FILE"
  exit 0
fi

if [ "$(stat -c %W farm/T1/service.log)" = 0 ]; then
  echo "this disk keeps no times of birth" > "$SKIP_FILE"
  exit 0
fi

records() { cut -f 4 out/archive.tsv 2> /dev/null | cut -d : -f 1 | paste -s -d ' '; }

await() {
  for _ in $(seq 300); do
    if [ "$(records)" = "$1" ]; then return; fi
    sleep 0.1
  done
  echo "expected '$1', but got '$(records)'"
  exit 1
}

echo B > farm/T1/wt.log
$limited "$PROGRAM" farm out --linger 200ms 2> errors &
follower=$!
trap 'kill $follower 2> /dev/null || true' EXIT
await B
for line in $(seq 500); do
  : > farm/T1/wt.log.lock
  echo "$line" >> farm/T1/wt.log
  rm farm/T1/wt.log.lock
done
await "B $(seq -s ' ' 500)"
kill $follower
wait $follower
[ "$(grep -c service.log errors)" = 1 ]

status=0
$limited "$PROGRAM" farm out --once 2> /dev/null || status=$?
[ $status = 1 ]

# The new file may well get the old one's inode.
rm -f farm/T1/service.log
echo another > farm/T1/service.log
$limited "$PROGRAM" farm out --once
await "B $(seq -s ' ' 500) lost another"
