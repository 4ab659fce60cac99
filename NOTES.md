# Notes

## Open questions
- **Is a file that moved still the same file?** We say no. A release explains a file only if it has the same bytes at the same path, since that's the path that the worker asked for.
- **Does a forked worker inherit its parent's evidence?** We say no, because the spec speaks of the files that each worker is seen using. A child shows what it still has open or mapped, but not what its parent read and closed.
- **Does `exec` clear evidence?** We say no, because the spec clears it only when the number is reused. A server that reloads by `exec` into a new release is therefore called mixed.
- **Do generated files count?** We say yes, since a `.pyc` may be the only trace of the code that a worker loaded. But two of them can differ although their sources are identical, and then they rule a release out. `--ignore` is the way to leave such files out.
- **What if a release is already half removed when we first see it?** Nothing tells a file that's gone from one that was never there, so it counts as missing, and a worker of that release can be called mixed wrongly. A watch or `--state` that starts before the removal avoids that. The alternative is never to rule a release out for a missing file, which would miss real mixes.
- **Does rule 7 cover a worker that holds a write lease (`F_SETLEASE`) on a release's file?** We say no. Linux sends it SIGIO when any other process opens that file, and we have to open it to compare it. Reading may also update a file's access time.

## Rules that must always hold
1. A worker is called mixed only when no single release explains the files that it was seen using, and then it always is.
2. A file that is byte for byte identical in two releases never counts against either. Nor does a file that we couldn't compare.
3. A new process never answers for the files of an earlier one that had its number.
4. While a worker lives, no file that it was seen using is forgotten.
5. The files that are shown as a conflict are the worker's own, and are enough to rule out every release.
6. The restart order has every mixed worker once, and no worker that's fine.
7. The tool only looks. It never signals or holds up a worker, and never changes a release.

## Other rules
- A file counts as used when a worker maps it or opens it only for reading. Folders, files that are open for writing and shared writable mappings don't count.
- A file is judged by the bytes that it had when the worker was first seen using it. The release that it came from always explains it, so edits in place, and a folder that's refilled under the same name, don't make a worker mixed by themselves.
- If `--current` points inside a release, as at its web root, that release is current. Any other folder that it points at is a release for the rest of that run.
- Links in a release are followed, so a link to identical bytes is an identical file. A release also explains the files that its links lead to inside another release, but a link to a whole release counts for nothing. A watch learns of such links when it lists the releases.
- A file that was removed before we could read it rules out only the releases that lack its path.
- A worker's file that can't be read is tried again whenever the worker is seen using it. Where a release's path can't be looked at, what was last found there stands.
- A removed release stays a candidate for the workers that loaded from it, with whatever was learned about it. If it can't be ruled out, and no other release fits, the worker is undecided.
- A file that disappears from a release keeps its last known bytes, which each listing brings up to date. If it was never read, it counts as one that we couldn't compare, and may leave a worker undecided. A watch and `--state` list the releases to know of such files, so one that went before the first listing, or is only reached through a link to a folder, counts as missing.
- When a watch, or a later run with `--state`, finds that the link has moved to a release that no worker has used, it forgets what that release held while it was being prepared. Otherwise, as without `--current`, files that were removed from it then are taken to be still there.
- A watch lists the releases whenever one comes, goes or becomes current, and otherwise about every ten seconds for each thousand files. It remembers each name until the release is gone, so `--ignore` a folder that fills with temporary files.
- A process is known by its number and its start time. A chosen number is still watched after it's reused, and saved evidence is dropped after a reboot.
- A worker stays a worker until it ends, even if it's renamed, loses its parent, or isn't chosen by a later run with the same state.
- A worker that's mixed and then ends is announced by a watch, but isn't in the final report or the exit code. Reads in the last tenth of a second of its life may be missed.
- A watch notices a new release or folder in about a tenth of a second, plus the time of any listing that's under way. Brief reads there before then are missed.
- A watch notices that a release's copy of a used file has arrived or changed at its next look. With many files it takes longer: about a second for each thousand, counted in every release.
- A watch saves once a minute and when it stops, even at an error. Only one run may use a state folder at a time, and a damaged one is an error.
- `--state` is refused if it's in a release or in the `--releases` folder, where it would become a release. That's checked again at each save.
- Workers have to see the releases at the same paths as this tool does. For a container, run it inside.
