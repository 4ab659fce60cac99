# Notes

## Open questions
None.

## Rules that must always hold
1. A worker is called mixed only when no single release explains the files that it was seen using or inherited, and then it always is.
2. A file that is byte for byte identical in two releases never counts against either. Nor does a file that we couldn't compare.
3. A worker never answers for another process's files, except those that came down to it by a fork. A reused number, its own or its parent's, passes nothing on. README.md gives the limits of telling who forked whom, and when.
4. Until a worker ends or runs `exec`, no file that it used or inherited is forgotten.
5. The files that are shown as a conflict are the worker's own, and are enough to rule out every release. That goes for a short list too, even if it takes more than five.
6. The restart order has every mixed worker once, after any of its ancestors that are in it, and no worker that's fine.
7. The tool only looks. It never signals or holds up a worker, and never changes a release.
8. An answer is never older than its question: a worker that was mixed when it was asked, and still is, is called mixed. Saved evidence is never given as an answer.
9. Neither asking, however often and however long an answer takes, nor a deploy makes a watch miss a read that it would have heard when idle, beyond the delay in rule 17, or call a sound worker mixed. Asking about a process never makes it a worker.
10. Only a user who can open the state folder can ask, and an asker that's frozen or killed delays nobody else.
11. Any folder that works for `--state` works for asking, apart from the two limits in README.md. That goes for every user who can open it, unless some can enter it but not read it.
12. Whatever another user puts in the state folder, and whenever, the tool changes nothing outside that folder, not even a file's permissions.
13. Every file's line in a short list is also in the full list, and the files shown and the count of the rest add up to the full list.
14. `--all-files` changes only these lists. Who is mixed, the number of files in a worker's own line, the restart order, the exit code and the saved evidence are the same with it and without it.
15. The exit code is never 0 or 4 while the link leads nowhere, or the limit on watched folders leaves one uncovered.
16. A worker isn't called mixed if one release has the same bytes at each path that it opened, through at most one inner link.
17. A brief read counts from half a second after its folder appears, plus the time to list that one release, whatever else the watch is doing.

## Other rules
- A file counts as used when a worker opens it only for reading, or a look finds it mapped or open in that way. Closing it is not enough. Folders, files that are open for writing and shared writable mappings don't count.
- A brief read counts even if another process is the last to close the file, but takes a watch about three seconds to confirm. It's dropped if the file is moved or removed in that time, or if any process may be writing to the file. If the worker ends meanwhile, it still goes to the children that the worker forked.
- A file is judged by the bytes that it had when the worker was first seen using it. One that's over 1 MB, or that a look found, is read just afterwards, and may have to wait for other large files. The release that it came from always explains it, however that's edited. But an edit to another release's copy can leave a worker mixed.
- A release is known by its path, so a folder that's refilled is still the same release.
- A release explains a file only if it has the same bytes at a path that the file goes by, or links to it. So renaming a file that a worker holds, as NFS does when it's removed, can make the worker mixed. Renaming a whole release and removing it at once can leave its workers undecided.
- Generated files count, since a `.pyc` may be the only trace of the code that a worker loaded. Two that differ rule a release out even if their sources are identical, unless `--ignore` leaves them out.
- If `--current` points inside a release, as at its web root, that release is current. Any other folder that it points at is a release for the rest of that run.
- A link that leads to a file, or round in a loop, leads nowhere too. So does one that `ln -sf` has removed for a moment, if a question comes just then.
- Links in a release are followed, so a link to identical bytes is an identical file. A release also explains the files that its links lead to inside another release, but a link to a whole release counts for nothing. A watch learns of such links when it lists the releases. A file that a release only links to, outside all the releases, doesn't count.
- An inner link is remembered after it's removed or repointed, like a file. One to the release's own top counts, unless another release's link of that name leads there too. One to a folder above the release doesn't.
- Before a worker is first called mixed, and for the final report, the releases that it loaded from are searched for inner links, even in ignored folders, which takes a while if those are huge. Until then, a link in an ignored folder isn't known, and a worker that used one may be called outdated.
- A file that was removed before we could read it rules out only the releases that lack all its paths.
- A worker's file that can't be read is tried again whenever the worker is seen using it, and the bytes that are found go to every worker that has it unread. Where a release's path can't be looked at, what was last found there stands.
- A removed release stays a candidate for the workers that loaded from it, with whatever was learned about it. If it can't be ruled out, and no other release fits, the worker is undecided.
- A removed release doesn't explain a worker that never loaded from it. A worker with files from r1 and r3, which are all in r2 as well, becomes mixed when r2 is removed.
- If a release is already half removed when we first see it, the files that are gone count as missing, and a worker of that release can be called mixed wrongly. A watch or `--state` that starts before the removal avoids that.
- A file that disappears from a release keeps its last known bytes, which each listing brings up to date. If it was never read, it counts as one that we couldn't compare, and may leave a worker undecided. A watch and `--state` list the releases to know of such files, so one that went before the first listing, or is only reached through a link to a folder, counts as missing.
- When a watch, or a later run with `--state`, finds that the link has moved to a release that no worker has used, it forgets what that release held while it was being prepared. Otherwise, as without `--current`, files that were removed from it then are taken to be still there.
- A single look lists the releases if it has `--state`, or before it calls a worker mixed, outdated or undecided. Otherwise it only looks for links, in those that the workers used.
- A watch lists the releases whenever one comes, goes or becomes current, and otherwise about every ten seconds for each thousand files. It remembers each name until the release is gone, and reads a used file again whenever it changes, so `--ignore` temporary files and large databases.
- A process is known by its number and its start time. A chosen number is still watched after it's reused, and saved evidence is dropped after a reboot. Evidence from a version that didn't follow forks is passed on only to children that began after its last save, and an `exec` before the next run doesn't show.
- A short list has the fewest files that rule out every release, and at least five. Of several such lists, it's the one whose last file comes earliest in the full list, then whose last but one does, and so on. It also rules out each removed release that the worker loaded from, even one that no line names.
- The search for the fewest is cut off after 100,000 dead ends, so that it can't hold up a watch. The list may then be longer than another that would do, but if it has more than five files, none of them can be left out.
- A chosen process that can't be found is taken to have ended. That gets a warning for `--pid` or `--tree`, and all is still well if the other workers fit.
- Brief reads only count once a process is a worker, so `--name` misses those from before a process takes that name, and all of those of a process that loses it again, as by an `exec`, before it's seen. `--tree` doesn't.
- Files only come down through workers, so one whose parent isn't a worker inherits nothing. A worker that it came down from stays its ancestor in the restart order after the processes between them have ended, until it runs `exec`.
- A worker stays a worker until it ends, even if it's renamed, loses its parent, or isn't chosen by a later run with the same state.
- A worker that's mixed and then ends or runs `exec` is announced by a watch, but isn't in the final report or the exit code. Reads in the last tenth of a second of its life may be missed.
- A watch usually notices a new release or folder in about a tenth of a second. Brief reads there before then are missed.
- A folder that a watch can't cover for another reason, such as `fs.inotify.max_user_instances` or a lack of permission, gets the same warning and exit code as at the limit on watched folders, with its own reason. An answer waits until the folders from before its question have been tried.
- A watch notices that a release's copy of a used file has arrived or changed at its next look. With many files it takes longer: about a second for each thousand, counted in every release.
- A watch saves once a minute and when it stops, even at an error. Only one run may use a state folder at a time, and a damaged one is an error.
- A question makes the watch take a look, list the releases and announce what it finds, whatever its `--interval`. Like any look, it forgets the workers that have ended. The answer waits for the brief reads from before the question to be confirmed, at their usual pace.
- An asker waits for as long as the watch is working on its answer. A watch that's stuck because nobody reads its output still gathers evidence, but is silent to askers.
- An answer leaves out the askers themselves, which `--tree` or `--name` may choose, unless they've been seen using a release. The watch's other warnings, as of a `--pid` that isn't running, aren't part of it.
- An asker gets short lists unless it gives `--all-files`, whichever way the watch was started. A watch from an older version can still be asked, and answers as that version did. An asker from an older version can't read a newer watch's answer.
- `--wait` asks again every half second, and once more when the time is up, so `--wait 0s` asks once. It fails if the watch stops, even if another takes its place.
- A state folder is refused if it, or a link that `--state` names, is another user's and is in a folder that others can write to, such as /tmp.
- The evidence has to be a regular file. A symbolic link in its place is an error, even if it stays in the folder.
- A watch with `--state` keeps a socket, `halfold.sock`, in the folder until it stops, even at an error. One that a killed watch left is replaced by the next. A run that isn't a watch can't be asked.
- A watch holds half as many questions at once as it may have open files. Any more wait their turn.
- `--state` is refused if it's in a release or in the `--releases` folder, where it would become a release. That's checked again at each save.
- Rule 7 doesn't cover a worker that holds a write lease (`F_SETLEASE`) on a release's file. Linux sends it SIGIO when we open that file to compare it. Reading may also update a file's access time.
- Workers have to see the releases at the same paths as this tool does. For a container, run it inside.
