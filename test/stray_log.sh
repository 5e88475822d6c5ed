#!/bin/sh
# On a real disk, a stray log sits beside a turbine's own, and a dated one succeeds it.
set -e

# Writes $2 to the file $1, and expects the next run to add the records $3.
step() {
  mkdir -p farm/T1
  printf "$2" > "farm/T1/$1"
  before=$(cat out/archive.tsv 2> /dev/null | wc -l)
  "$PROGRAM" farm out --once --linger 100ms
  added=$(tail -n +$((before + 1)) out/archive.tsv | cut -f 3- | cut -d : -f 1 | xargs)
  if [ "$added" != "$3" ]; then
    echo "expected '$3', but got '$added'"
    exit 1
  fi
}

step wt.log 'B\nw1\n' 'line B line w1'
step service.log 'visit\n' 'line visit'
step wt.log 'B\nw1\nrpm=' ''
step wt.log 'B\nw1\nrpm=14\n' 'line rpm=14'
step wt.log 'B\nw4\n' 'gap lost line B line w4'

rm -r farm out
step wt-20270101.log 'B\na1\nhal' 'line B line a1'
step wt-20270102.log 'B\na2\n' 'fragment hal line B line a2'
