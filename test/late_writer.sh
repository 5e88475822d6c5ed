#!/bin/sh
# A real writer finishes a renamed log while the next one is already being written.
set -e
mkdir -p farm/T1
exec 3>> farm/T1/wt.log
printf 'B\na\n' >&3
timeout 60 "$PROGRAM" farm out --linger 1h 3>&- &
follower=$!
trap 'kill $follower 2> /dev/null || true' EXIT

await() {
  for _ in $(seq 300); do
    if [ "$(cut -f 4 out/archive.tsv 2> /dev/null | paste -s -d ' ')" = "$1" ]; then return; fi
    sleep 0.1
  done
  echo "expected '$1', but got: $(cat out/archive.tsv)"
  exit 1
}

await 'B a'
mv farm/T1/wt.log farm/T1/wt.log.1
printf 'B\nc\n' > farm/T1/wt.log
sleep 1
echo b >&3
await 'B a b'

# The linger is far off, so only the close can let the new log through.
exec 3>&-
await 'B a b B c'
kill $follower
wait $follower
