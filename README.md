# Turbine Log Follower

Follows wind turbine logs as they're renamed, copied and truncated, deleted or gzipped, and gathers each complete line into one archive, once and in its log's order. You can kill it at any moment. It runs on Linux.

## Running it

    stet build
    mkdir -p tmp/farm/T07
    printf 'banner\nrpm=14\n' > tmp/farm/T07/wt.log
    tmp/main tmp/farm tmp/archive --once
    cat tmp/archive/archive.tsv

Each folder in the farm is a turbine. Its live log is named `SOMETHING.log`, and any other file in or below that folder with `.log` in its name is a rotation, such as `wt.log.1`, `wt-20270106.log` or `old/wt.log.2.gz`. A file whose name ends in `.lock`, `.lck` or `.pid` is neither, and is ignored.

| Option | Meaning |
|-|-|
| `--once` | Gather what's there and exit. Without it, the follower runs until SIGTERM, SIGINT or SIGHUP |
| `--linger 5s` | How long a rotated file has to be quiet before the next log is read, unless Linux says that its writer has closed it |
| `--banner-bytes 65536` | The most bytes that two different logs can start with in common. If lines have timestamps, set it to the banner's size plus one line, and fewer files are in doubt |

It exits with 0 when it's done or told to stop, 2 for a wrong command line, and 1 for any other failure, such as a second follower, a full disk or, with `--once`, a file that it couldn't read, or a turbine whose rotation still hadn't ended after a minute and four times `--linger`.

## Deleted logs

A writer may go on with a log that has been deleted or gzipped. So if that happens before the log is finished, the follower reads on until it has been quiet for an hour, or the next log in its series has been rotated too. Then it lets go of the file, and the disk space comes back. Late lines land as they arrive, under their own log's number, so they may follow the next log's. `--once` doesn't wait for them.

**What's written after that, or after the follower stops, is gone with no gap.**

Two ways of rotating repeat lines, since files are only compared from their first byte: appending the log to one growing file (`cat wt.log >> wt.log.old`), and trimming a log's start.

## Several logs in one folder

**A new log succeeds an older one only if their names are the same apart from their numbers.** Such logs make up a *series*. So `wt-20270102.log` succeeds `wt-20270101.log`, which is then finished: its unended last line becomes a fragment, and it can be cleared away with no gap. Any other log, such as `service.log` beside `wt.log`, merely sits beside it, and each is followed as if it were alone. A word that starts with a digit, after a `.`, `-` or `_`, counts as a number, and those three marks count as the same.

A log only waits for files that may be from its own series. While one of those can't be read, or is a half-written `.gz`, that series waits and the others carry on. A file that can't be read is reported once and tried again, and has a `lost` gap if it goes first, even between two runs. **A subfolder that can't be listed stops its whole turbine,** since it may hold any log's rotations.

The limit is that only the names decide:
- Logs that are written side by side, but are named like `can1.log` and `can2.log`, are taken for one series. Lines that are added to the older one still land, but if it's deleted or truncated, some may go with no gap, and a half-written line may also land as a fragment.
- Names that change in their letters, like `wt-Jan.log` and `wt-Feb.log`, aren't a series. The older one isn't finished while it's there, and nor is a stray log. Its unended line waits, and deleting it gives a `lost` gap at the follower's next start, unless the follower has let go of it by then.
- A name that reads as a rotation is taken for one, and isn't followed as a live log: it may get needless gaps, and the live log may wait while it's written. So don't leave a `wt.log` beside a controller that writes `wt-main.log` or `wt-20270101.log`. A rotated name that matches no log, such as `old.log.1`, may be taken for a rotation of any of them. So while it can't be read, each series waits from its next rotation on, and a log that's under `--banner-bytes` also waits after a restart.
- A file with the same contents as a log may still be taken for it, as NOTES.md describes.

## The archive

archive.tsv has one record on each line: the turbine, `LOG:OFFSET`, a kind and the text, with tabs between them. Keep the file `place` with it.

    T07	1:0	line	banner
    T07	1:7	line	rpm=14

A `line` is a complete line, byte for byte. A `fragment` is the last line of a finished log, which never got its newline. A `gap` says that lines may be gone, and its text starts with the reason:

| Reason | What happened |
|-|-|
| `lost` | A log was deleted or truncated before the follower saw its end, and has no copy |
| `copied` | A log's end is only known from a copy, so anything written after the copy was made is gone. Every copy-and-truncate has one |
| `missed` | A whole log may have come and gone unseen |
| `lookalike` | A short file was taken for one already read, but may be another log that starts alike |
| `unreadable` | A compressed file is damaged, or is anything but one log in gzip, such as a tar |

A file is known by its inode, its time of birth and a CRC-64 of all that has been read from it. NOTES.md lists the cases that those can't settle.

## How sure it is

**Proved**
- Reading a log adds one record for each complete line that its place moves past, in order, with that line's text, log number and offset, and adds nothing else. The place never stops inside a line. This holds if the file's bytes don't change while they're read. That a file is unpacked rightly, that zero bytes are skipped rightly and that reading goes on to the last line are only tested.
- Each record that's made for a turbine has that turbine's escaped name, which has no tab or newline. That two names never share a tag is only tested.
- Finishing a log leaves none of its complete lines unread, as of that look. Any rest becomes one `fragment`, unless the follower has it down as written already, which is only tested. A log that's known as a copy then gets one `copied` gap, and no other log does at that point.
- An unfinished log that has no file gets a `lost` gap in its turn, with its own number and the offset that it had reached. In a log's turn, the gap that has been noted for it is only struck off by writing it, and a turbine isn't caught up while one is owed. Finding that a log is gone, is a copy or follows a missed one is only tested, and so are the gaps for files that couldn't be read.
- The rule for ending a log never ends one that's known to have a writer, and never has a quiet one hold up the next. Finding out about the writer, and acting on the rule, are only tested. A copy or a deleted file is never known to have one.
- A look at a folder gives no records unless the check for a rotation during that look has passed. That the check catches each rotation is only tested, and so is that a look returns all the records that it made.
- The records that a look returns go to the archive together with its new place. A commit appends records only after it has saved them with the place. Recovery leaves the archive with what came before the last saved batch, and then that batch once, synced. That the saved place reads back, and survives a crash, is only tested.

**Only tested:** which file holds which log, and so that each line lands once and in order, that losses have gaps, and that gzipping a rotation gives no `missed` gap.
- Random rotations, compressions and kills are compared with what was written. They go a system call at a time, with and without `gzip -k`, times of birth and late reports from the kernel. Where each log has a line of its own, each gap has to have a cause in what happened to the logs, so false alarms fail too. That check lets any gap pass from one log before a wholly lost one onward, any `lookalike` on a disk with no times of birth, and `missed` after a stalled job or, with late reports, after a `.gz` that a restarted follower saw made is deleted.
- Generated cases cover copies that turn up late, links, lock files, rings of live names, late writers, late lines in deleted logs, files that go before they can be read, and each way in which an unseen log can leave its folder.
- The real `main` meets a kill, a power cut, a failing disk, a rotation and the end of a gzip at each file operation.
- The built program is killed while real files rotate, and restarted while 30 turbines run the real gzip. It also gathers a year of hourly logs, and files from each packer on the machine. slow/endless_writer.sh, which takes over a minute, has to be run by hand.
- That another log costs a turbine's own nothing is tested by comparing random runs with and without one. In those runs either one's `.gz` may be half written, and the other log's files may be forbidden or on a failing disk.

**Enforced at run time:** the follower can only read the farm, and only write in the archive's folder.
