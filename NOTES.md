# Notes

## Open questions about the spec
- **What is in a header?** SPEC.md names no format, so README.md defines one: a line of text. A service with another format needs another `src/header.stet`.
- **What makes a backup complete?** Only the header is read, so a file is complete if it has settled and is as long as its header says. Damage inside the body isn't noticed, and nor is a file that was given its full length and then abandoned.
- **Does the promise cover a branch that a failover left behind?** We took the safe side for each use. Its moments are kept for the whole period, but only the current branch's history decides whether the promise counts as kept.
- **Is the promise kept if the tip is dated in the future?** One misdated segment would hide a stalled archive until that date. So a tip may be ahead of the clock only by as much as it may be behind (`--max-lag`, and at most `--keep`), and beyond that the promise is broken. The map still shows the times that the headers give.
- **Is the promise kept if something can't be read?** It may be the current branch, so we say no. An unreadable file that's none of this database's breaks the promise too, until it's moved or its name starts with a dot. The alternative is a third verdict, with exit code 2.
- **Should `unneeded` refuse while a file is landing and has no header yet?** It doesn't, or an empty lock file would stop all cleaning. But if that's the only file of its branch in the period, the older files that it will need can be listed.
- **Should each replaced file get its own wait before an alarm?** There's one wait, from the first bad news, so that a busy folder can't put it off. A file that's unsettled just as that ends is told as `lost`, and then as `gained`. And what both lands and goes during the wait isn't told at all.
- **Should a loss be remembered across a restart?** It isn't. If the newest files go while nothing is watching, they leave no gap, and only `--max-lag` notices.

## Rules that must always hold
1. A moment is called recoverable only if a complete backup and an unbroken chain of segments lead to it.
2. A segment past a branch point never fills a gap on the other branch.
3. If I remove everything that's listed as unneeded, I can still restore every moment of the promised period that I could restore before.
4. A file that's still being written or is cut short, or a segment that another contradicts, is never relied on, and never listed as unneeded.
5. When coverage is lost I'm told, and told which segment to look for.
6. Once the folder is quiet, the watcher's map is what a fresh look would give, whatever happened on the way.
7. The program never changes or removes anything in the archive.

## Other rules
- The current branch is the highest-numbered one with a settled file.
- If a loss comes from a segment being replaced by one with another header, a `replaced` line names it.
- A damaged file can be a branch's tip, which then isn't recoverable. A backup that lands before its own segment leaves the tip at the segment before.
- Copies of a segment with the same header all count. If their headers differ, none does.
- Cleaning counts the period back from the newest recoverable moment that isn't in the future, or from the current tip if that's older. So a stalled archive or a wrong clock doesn't empty it, and nothing is unneeded while nothing is recoverable.
- Each line of history keeps its newest backup from before the period, and that backup's copies.
- A backup stays while its own segment is in the period but is still landing or damaged. So does a shorter copy of that segment.
- A file whose number comes straight after a file of the period stays, however early it's dated.
- The files on the far side of a gap stay, in case the missing segment turns up. If a whole branch is missing, all the files of lower branches stay.
- Gaps that the period doesn't depend on aren't named, and nor is anything before the archive's first file, by branch and then by number.
- An `unneeded` line is about the file that had the name then. If that goes and the name comes back later, there's no `keep` line, so remove files by the `unneeded` command and not by the news.
- A gap that has been told is told again if its bounds change.
- Files with no valid header, other databases' files, links and pipes are ignored, and never listed as unneeded. Links aren't followed.
- Names that start with a dot, and lost+found, are passed over without a word.
- `unneeded` prints nothing and exits with 2 if anything is unreadable, or if a path has a newline and there's no `--null`.
- A look finds a file that's moved within the archive meanwhile, under either name or both. One that's moved twice during the same look can be missed.
- If a program opens a settled file for writing and changes nothing, the watcher goes on counting it, though `report` doesn't.
- The first look waits once, for `--settle`, if any file is unsettled.
- The map file changes at once. Bad news or a change to the promise is printed after twice `--settle`, and only if it's still true, so replacing or moving one file gives neither an alarm nor an all-clear.
- If time alone changes the verdict, the watcher looks at every file within a second. What time does to the `unneeded` and `missing` lines waits for the next change or `--rescan`.
- Changes that Linux doesn't report, as on NFS, are noticed at the next `--rescan`. So is a change to a file that's made through another hard link, even one in the archive.
- If the archive goes away, the watcher reports it all as lost and keeps trying. If it runs out of inotify watches, it scans every 5 s. Either of those at the start is an error.
- If the map's name comes to lead into the archive, or to be a link, the watcher logs that, leaves it alone, and goes on printing.
- The map file is removed when the watcher stops, when it can't be saved, and while a print has waited more than 5 s for its reader. After SIGKILL, SIGQUIT or a crash, only its `as of` line shows that it's stale.
