# Turbine Log Follower

Follows wind turbine logs as they're renamed, copied and truncated, deleted or gzipped, and gathers each complete line into one archive, once and in its log's order. You can kill it at any moment. It runs on Linux.

## Running it

    stet build
    mkdir -p tmp/farm/T07
    printf 'banner\nrpm=14\n' > tmp/farm/T07/wt.log
    tmp/main tmp/farm tmp/archive --once
    cat tmp/archive/archive.tsv

Each folder in the farm is a turbine. Its live log is named `SOMETHING.log`, and any other file in or below that folder with `.log` in its name is a rotation, such as `wt.log.1`, `wt-20270106.log` or `old/wt.log.2.gz`.

| Option | Meaning |
|-|-|
| `--once` | Gather what's there and exit. Without it, the follower runs until SIGTERM, SIGINT or SIGHUP |
| `--linger 5s` | How long a rotated file has to be quiet before the next log is read, unless Linux says that its writer has closed it |
| `--banner-bytes 65536` | The most bytes that two different logs can start with in common. If lines have timestamps, set it to the banner's size plus one line, and fewer files are in doubt |

It exits with 0 when it's done or told to stop, 2 for a wrong command line, and 1 for any other failure, such as a second follower, a full disk or, with `--once`, a turbine that it couldn't read.

## Several logs in one folder

**A new log succeeds an older one only if their names are the same apart from their numbers.** Such logs make up a *series*. So `wt-20270102.log` succeeds `wt-20270101.log`, which is then finished: its unended last line becomes a fragment, and it can be cleared away with no gap. Any other log, such as `service.log` beside `wt.log`, merely sits beside it, and each is followed as if it were alone. A word that starts with a digit, after a `.`, `-` or `_`, counts as a number, and those three marks count as the same.

The limit is that only the names decide:
- Logs that are written side by side, but are named like `can1.log` and `can2.log`, are taken for one series. Lines that are added to the older one still land, but if it's deleted or truncated, some may go with no gap, and a half-written line may also land as a fragment.
- Names that change in their letters, like `wt-Jan.log` and `wt-Feb.log`, aren't a series. The older one is never finished, and nor is a stray log. Its unended line waits, and deleting it gives a `lost` gap at the follower's next start.
- A name that reads as a rotation is taken for one, and isn't followed as a live log: it may get needless gaps, and the live log may wait while it's written. So don't leave a `wt.log` beside a controller that writes `wt-main.log` or `wt-20270101.log`. A rotated name that matches no log, such as `old.log.1`, may be taken for a rotation of any of them.
- A file with the same contents as a log may still be taken for it, as NOTES.md describes.

## The archive

archive.tsv has one record on each line: the turbine, `LOG:OFFSET`, a kind and the text, with tabs between them. Keep the file `place` with it.

    T07	1:0	line	banner
    T07	1:7	line	rpm=14

A `line` is a complete line, byte for byte. A `fragment` is the last line of a finished log, which never got its newline. A `gap` says that lines may be gone, and its text starts with the reason:

| Reason | What happened |
|-|-|
| `lost` | A log was deleted or truncated before the follower saw its end, and has no copy |
| `copied` | A log's end is only known from a copy, so anything written after the copy was made is gone. Every copy-and-truncate has one |
| `missed` | A whole log may have come and gone unseen |
| `lookalike` | A short file was taken for one already read, but may be another log that starts alike |
| `unreadable` | A compressed file is damaged, or isn't gzip |

A file is known by its inode, its time of birth and a CRC-64 of all that has been read from it. NOTES.md lists the cases that those can't settle.

## How sure it is

**Proved**
- Reading a chunk of a log stops just after its last newline, so the place is never inside a line or short of a complete one. That the records have the right text is only tested.
- A commit appends records only after it has saved them. Recovery leaves the archive with what came before the last saved batch, and then that batch once, synced.
- A look at a folder gives no records unless the check for a rotation during that look has passed. That the check catches each rotation is only tested.
- Giving up on an unfinished log writes a gap, and so does finishing one from a copy. Finding that a log is gone, or is a copy, is only tested.
- The rule for ending a log never ends one that's known to have a writer, and never has a quiet one hold up the next.

**Only tested:** that each line lands once and in order, and that losses have gaps. The tests compare random rotations and kills with a model, try a kill, a power cut, a failing disk and a rotation at each file operation, and kill the built program while real files rotate. That another log costs a turbine's own nothing is also only tested, by comparing random runs with and without one. So is the rule that gzipping a rotation gives no `missed` gap, and hides none.

**Enforced at run time:** the follower can only read the farm, and only write in the archive's folder.
