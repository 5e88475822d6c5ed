#!/bin/sh
# A real writer goes on with a log that has been gzipped, until the next one is rotated too.
set -e
mkdir -p farm/T1
exec 3>> farm/T1/wt.log
printf 'B\na1\n' >&3
"$PROGRAM" farm out --linger 200ms 3>&- &
follower=$!
trap 'kill $follower 2> /dev/null || true' EXIT

records() { cut -f 4 out/archive.tsv 2> /dev/null | paste -s -d ' '; }
deleted_files() { ls -l "/proc/$follower/fd" | grep -c 'wt.log.*(deleted)' || true; }

await() {
  for _ in $(seq 300); do
    if [ "$($1)" = "$2" ]; then return; fi
    sleep 0.1
  done
  echo "expected $1 to be '$2', but got '$($1)'"
  exit 1
}

await records 'B a1'
mv farm/T1/wt.log farm/T1/wt.log.1
printf 'B\nb1\n' > farm/T1/wt.log
gzip farm/T1/wt.log.1
await records 'B a1 B b1'
sleep 2
printf 'a' >&3
sleep 1
printf '2\n' >&3
await records 'B a1 B b1 a2'
await deleted_files 1

mv farm/T1/wt.log.1.gz farm/T1/wt.log.2.gz
mv farm/T1/wt.log farm/T1/wt.log.1
printf 'B\nc1\n' > farm/T1/wt.log
await deleted_files 0
await records 'B a1 B b1 a2 B c1'
kill $follower
wait $follower

"$PROGRAM" farm out --once --linger 200ms
await records 'B a1 B b1 a2 B c1'
