# Notes

## Open questions
- **Is a file that moved still the same file?** We say no. A release explains a file only if it has the same bytes at the same path, since that's the path that the worker asked for.
- **Does a forked worker inherit its parent's evidence?** We say no, because the spec speaks of the files that each worker is seen using. A child shows what it still has open or mapped, but not what its parent read and closed.
- **Does `exec` clear evidence?** We say no, because the spec clears it only when the number is reused. A server that reloads by `exec` into a new release is therefore called mixed.

## Rules that must always hold
1. A worker is called mixed only when no single release explains the files that it was seen using, and then it always is.
2. A file that is byte for byte identical in two releases never counts against either. Nor does a file that we couldn't compare.
3. A new process never answers for the files of an earlier one that had its number.
4. While a worker lives, no file that it was seen using is forgotten.
5. The files that are shown as a conflict are the worker's own, and are enough to rule out every release.
6. The restart order has every mixed worker once, and no worker that's fine.
7. The tool only looks. It never signals or holds up a worker, and never changes a release.
