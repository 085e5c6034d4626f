# Notes

## Open questions about the spec
- **What is in a header?** SPEC.md names no format, so README.md defines one: a line of text. A service with another format needs another `src/header.stet`.
- **What makes a backup complete?** Only the header is read, so a file is complete if it has settled and is as long as its header says. Damage inside the body isn't noticed, and nor is a file that was given its full length and then abandoned.
- **Does the promise cover a branch that a failover left behind?** We took the safe side for each use. Its moments are kept for the whole period, but only the current branch's history decides whether the promise counts as kept.

## Rules that must always hold
1. A moment is called recoverable only if a complete backup and an unbroken chain of segments lead to it.
2. A segment past a branch point never fills a gap on the other branch.
3. If I remove everything that's listed as unneeded, I can still restore every moment of the promised period that I could restore before.
4. A file that's still being written, is cut short or is contradicted by another is never relied on, and never listed as unneeded.
5. When coverage is lost I'm told, and told which segment to look for.
6. Once the folder is quiet, the watcher's map is what a fresh look would give, whatever happened on the way.
7. The program never changes or removes anything in the archive.
