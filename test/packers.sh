#!/bin/sh
# Packs a log with each packer on this machine, with and without gzip on top. Either its lines land
# as they were written, or it's a gap.
set -e
seq 2000 > written

for packer in gzip bzip2 xz lzma zstd lz4 'lz4 -l' lzip lzop compress \
  'zip -q - -' 'tar -cf - written' 'tar --format=pax -cf - written'; do
  command -v "${packer%% *}" > /dev/null || continue
  for on_top in cat gzip; do
    rm -rf farm out
    mkdir -p farm/T1
    $packer < written 2> /dev/null | $on_top > farm/T1/wt.log.1.packed
    "$PROGRAM" farm out --once --linger 50ms
    echo "$packer | $on_top"
    if [ "$packer $on_top" = "gzip cat" ]; then
      grep -av 'gap	copied' out/archive.tsv | cut -f 4 | cmp - written
    else
      test "$(cut -f 3- out/archive.tsv | cut -d : -f 1)" = "gap	unreadable"
    fi
  done
done
