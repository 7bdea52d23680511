# Notes

## Open questions
- **Are access times "under review"?** SPEC.md names modification, change and birth times, so they
  aren't collected. Listing a folder may update that folder's access time, as `ls` would.
- **Is a time in the future "altered"?** Not by itself: a file server with a steady clock that runs
  ahead of the reviewer's would produce it. It's pointed out as doubtful.

## Rules that must always hold
1. Looking at my folder never changes a modification, change or birth time in it.
2. I'm never told that one event came before another when they're too close to separate.
3. A time is called altered only when ordinary writing with a steady clock couldn't have produced
   it, and I'm shown the times that say so.
4. A birth time that nobody supplied stays unknown. No other time stands in for it.
5. Each file appears once, however many hard links it has, and no symbolic link is followed.
6. A file that changes during the scan is marked, and whatever couldn't be read is listed.
7. I never get a plain yes or no that rests on a time that can't be taken at face value.
