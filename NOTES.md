# Notes

## Open questions
- Should a log wait for an unreadable file whose rotated name matches no log, such as `alarm.log.1` with no `alarm.log`? It may be any log's rotation, so today each series waits for it from its next rotation on, and a new or short log waits from the start of a run. The alternative is not to wait, and to have lines land out of order if it was one.

## Rules that must always hold
1. Every complete line that the follower can still find lands in the archive, byte for byte, under its turbine's name.
2. No line lands twice, whichever way its log is rotated, short of the two ways that README.md names.
3. A log's lines land in the order in which they were written, and so do the logs of a series, apart from late lines.
4. If there's any sign that lines may be gone for good, the archive says so. What's written to a deleted log past the limit in README.md is the one exception.
5. Half a line is never passed off as a whole one.
6. Neither a kill, a power cut nor a second follower breaks these rules, or changes what has landed.
7. The follower never changes a turbine's files.
8. Another log beside a turbine's own, short of the limit in README.md, never costs it a line or a gap, even if its files are unreadable or half written.
9. Compressing a rotated file whose lines all land doesn't make the archive say that a log was missed.
10. A lock or pid file adds no record and holds nothing up, however it comes and goes.
11. Within the limit in README.md, a deleted log's late lines land once, and add no gap.

## Other rules
- A restart isn't admitted as a gap, though two kinds of loss leave no trace if the follower doesn't see them happen. One is a log that's truncated with no copy kept, when it had only been seen with its banner. The other is a log that's created and deleted whole, while the log before it survives and the files' numbers have no hole.
- While two files of a series are being written, the older one goes first. The newer one only waits until the old one has been quiet for `--linger`, and for at most twice that if the old one still has a live name. If the old one was renamed and is never quiet, the newer one waits for ever, and `--once` gives up. Later lines in the old file still land, as they arrive. Another series doesn't wait for it.
- Two files with more than `--banner-bytes` in common at their start are one log. Below that, inodes, births and names decide. So a short live log that's replaced by a copy of itself, or that loses its end in a power cut, counts as a new log and is archived again. So may a short backup that the follower only finds once its log has been rotated.
- A copy of a live log that has another live name, and has lines of its own added, is a log of its own, and all of it lands.
- On a disk with no times of birth, a live file that has a deleted log's inode and starts with all that it held is taken for that log renamed, with a `lookalike` gap if it's short.
- None of a damaged `.gz` lands, not even the lines before the damage.
- The first run archives all the rotated files that are there already.
- Files that are new to the follower are put in order by their times, their names and their births, any two of which outvote the third. So if a controller goes round a ring of live names and truncates each in turn, a file that was reused before the follower first saw it may land too early.
- Records are committed every half second.
- After a crash, the archive's last batch is cut off and written again with the same bytes, which `tail -f` may report as a truncation.
- The follower refuses to start if the archive's size doesn't match its place, or if the place is damaged. So the archive itself can't be rotated.
- A last line with no newline waits until a newer log in its series has begun. If it's ended after its fragment was archived, it lands whole as well.
- If a rotation splits a line between two files, the first part is a fragment, and the second is the new log's first line.
- Where Linux won't say whether a file has a writer, as for a deleted file, another user's or one on NFS, it's finished once a newer log in its series has begun and it has been quiet for `--linger`.
- A deleted log always gets `--linger` to be finished in, even if that's over an hour, or the next log has been rotated already. A line that's begun after it was finished, and never ended, becomes a fragment when the file is let go.
- If the follower stops before a deleted log is finished, that log gets a `lost` or `copied` gap at the next start.
- A log that's moved out of the folder, hidden or renamed over counts as deleted. One that's deleted after it was finished, or is only known as a copy, isn't read any further.
- The next log counts as rotated once it has lost its live name or been truncated, or a newer one has begun.
- A deleted log's short `.gz` may get a `lookalike` gap if it holds only a banner, or if the log had grown past it before the follower saw it whole.
- A finished log's deleted file is let go as soon as reading it fails, as it does over NFS. It only has a `lost` gap if it was seen to have more.
- A series waits for a compressed file that can't be unpacked yet, until that has been quiet for `--linger`. Its deleted logs' late lines wait too, and so does a file under another name that may be a copy of one of its logs.
- A new log that follows a hole in the rotated files' numbers waits for up to `--linger`, since a rotation may be under way. If the hole is still there, it gets a `missed` gap.
- A file that's made and removed between two looks has no `missed` gap if it was gzipped to its own name plus `.gz`, and the follower gets to see that file. With another name, or a format that can't be read, it has one.
- The follower has a head start for two seconds after its first look at a turbine. Each file that this look found compressed, or gone with nothing left to read, excuses the unseen removal of one rotated file that was there from the start, or was gzipped. So a log that's copied and truncated may have no gap of its own, if the copy is made, gzipped and moved out of the folder unseen in that time. And a file that's both made and deleted in that time may get a needless one.
- A file that gets a live name, and is then deleted, renamed over, hidden or moved out of the folder before a look has found it, has a `missed` gap. One that only just lasts for a look may get a needless one. A rotator's copy that comes and goes unseen only has that gap if it's deleted, and may not within two seconds of another file in its series being moved out or renamed over.
- A rotated file's own `.gz` may sit beside it, as after `gzip -k`, and only the plain one is read. A short `.gz` gets a `lookalike` gap unless it has both that file's name and its time.
- A file that can't be read, or waits for one that can't, has a `lost` gap if it leaves the folder or shrinks first, even if a copy of it lands later. That gap has the log number 0, unless the file was known as an unfinished log.
- A `missed` gap also has the log number 0 if no log of its series could ever be read.
- On a disk with no times of birth, such a file is taken to be still there if one in its series has its inode, and is no shorter.
- If a log is in doubt for two reasons at once, it may get only the first one's gap.
- On a disk with no times of birth, a rotated file that's deleted and made again at once, with the same inode and bytes, may get a needless `missed` gap.
- Zero bytes at the start of a log are skipped, since a writer that keeps its position leaves them after a truncation.
- A `lookalike` gap for a copy is written once the copy has been quiet for `--linger`, or its original has gone, so it may follow later lines. An `unreadable` gap has the log number 0.
- A copy that has been quiet for `--linger` beside its original is a backup. If the original is truncated after that, its gap is `lost`, and not `copied`.
- On a disk with no times of birth, a rotated file that was never seen live counts as a copy, and so has a `copied` gap. So does a gzipped one on any disk.
- A log whose file has gone is remembered for 16 rotations of its series. If it, or a copy of part of it, turns up later than that, it's read again.
- A file with several hard links is one log, under its live name if it has one.
- The kernel only says that a name was removed. So any `.log` name that no look has seen, such as `wt.log.tmp`, gives a `missed` gap when it goes. A log that's moved by `ln` and `rm` between two looks has one too.
- Lines that an earlier version archived from a lock or pid file stay in the archive, and keep their log number.
- Hidden files, lost+found and symbolic links are ignored. A turbine whose folder is renamed is a new turbine, even if a link is left in its place.
- A tab, a newline or a backslash in a turbine's name is written as `\t`, `\n` or `\\`.
- A turbine's first look opens all of its files at once, so the hard limit on open files has to be above their number. If it isn't, the follower exits with 1.
- A file or a subfolder that can't be read is tried again every half second, and is logged again if its name or its failure changes. If the farm itself can't be listed, the follower exits with 1.
