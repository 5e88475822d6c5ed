# Notes

## Open questions
- **Should every copy-and-truncate be admitted as a gap?** A line that's written between the copy and the truncation is gone without a trace, so the follower can never rule one out. The spec says "may be gone", so it admits a gap each time, with the reason `copied`, which a reader can filter out.
- **What's a turbine's order while two of its files are being written?** Taken to be the older file first. So that a writer who never closes the old file can't hold a turbine up, the newer file only waits until the old one has been quiet for a while.
- **How long can a banner be?** Two files that start alike may be one log or two. Up to 64 KiB in common is taken to prove nothing, and more than that to prove that they're one log.

## Rules that must always hold
1. Every complete line that the follower can still find lands in the archive, byte for byte, under its turbine's name.
2. No line lands twice, however its file is renamed, copied or compressed.
3. A turbine's lines land in the order in which it wrote them.
4. If lines may be gone for good, the archive says so, at the place where they'd be.
5. Half a line is never passed off as a whole one.
6. Neither a kill, a power cut nor a second follower breaks these rules, or changes what has landed.
7. The follower never changes a turbine's files.
