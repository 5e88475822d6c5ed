#!/bin/sh
# Rotates logs of several sizes as logrotate's copytruncate and compress do, under a real watch.
set -e
sizes='144 1440 14400 144000'
nights=5

write_logs() {
  for size in $sizes; do
    mkdir -p "farm/T$size"
    { echo banner; seq -f "night=$1 rpm=14.2 kw=1830 wind=9.4 pitch=2.5 sample=%.0f" "$size"; } |
      tee -a "written$size" >> "farm/T$size/wt.log"
  done

  for _ in $(seq 300); do
    landed=$(cut -f 3 out/archive.tsv 2> /dev/null | grep -c line || true)
    if [ "$landed" = "$(cat written* | wc -l)" ]; then return; fi
    sleep 0.1
  done
  echo "night $1 didn't land"
  exit 1
}

mkdir farm
timeout 120 "$PROGRAM" farm out &
follower=$!
trap 'kill $follower 2> /dev/null || true' EXIT

write_logs 0
for night in $(seq $nights); do
  for size in $sizes; do
    log=farm/T$size/wt.log
    for n in $(seq $((night - 1)) -1 1); do mv "$log.$n.gz" "$log.$((n + 1)).gz"; done
    cp "$log" "$log.1"
    : > "$log"
    gzip "$log.1"
  done
  write_logs "$night"
done
kill $follower
wait $follower

for size in $sizes; do
  grep "^T$size	" out/archive.tsv | cut -f 3- > records
  grep '^line' records | cut -f 2 | cmp - "written$size"
  others=$(grep -v '^line' records | cut -d : -f 1 | uniq -c | xargs)
  if [ "$others" != "$nights gap copied" ]; then
    echo "logs of $size lines gave: $others"
    exit 1
  fi
done
