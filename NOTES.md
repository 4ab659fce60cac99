# Notes

## Open questions
None.

## Rules that must always hold
These hold within the limits that README.md lists.

1. A worker is called mixed exactly when no single release explains the files that it was seen using or inherited.
2. A file never counts against a release that has the same bytes at a path that the file goes by, through at most one inner link. Nor does a file that we couldn't compare.
3. A worker never answers for another process's files, except those that came down to it by a fork. A reused number, its own or its parent's, passes nothing on.
4. Until a worker ends or runs `exec`, no file that it used or inherited is forgotten.
5. The files that are shown as a conflict are the worker's own, and are enough to rule out every release. A short list's lines are all in the full list, and they and the count of the rest add up to it.
6. The restart order has every mixed worker once, after any of its ancestors that are in it, and no worker that's fine.
7. The tool only looks. It never signals or holds up a worker, and never changes a release. Whatever another user puts in the state folder, and whenever, it changes nothing outside that folder, not even a file's permissions.
8. An answer is never older than its question: a worker that was mixed when it was asked, and still is, is called mixed. Saved evidence is never given as an answer.
9. A brief read counts from half a second after its folder appears, plus the time to list that one release. No deploy or question, however long it keeps a watch busy, makes it miss a read that it would have heard when idle, or call a sound worker mixed.
10. Any folder that works for `--state` works for asking. Only a user who can open it can ask, and each of them can, unless some users can enter the folder but not read it when the watch starts. Then only the watch's user and root can. An asker that's frozen or killed delays nobody else.
11. The exit code is never 0 or 4 while the current link leads nowhere, or a folder is uncovered.

## Other rules
### Which files count
- A file counts as used when a worker opens it only for reading, or a look finds it open in that way, or mapped in any way but shared and writable. Closing it is not enough, and folders don't count.
- A brief read counts even if another process is the last to close the file, but takes a watch about three seconds to confirm. It's dropped if the file is moved or removed in that time, or if any process may be writing to the file. If the worker ends meanwhile, it still goes to the children that the worker forked.
- A file is judged by the bytes that it had when the worker was first seen using it. One that's over 1 MB, or that a look found, is read just afterwards, and may have to wait for other large files. An edit to another release's copy can leave a worker mixed.
- A file that was removed before we could read it rules out only the releases that lack all its paths.
- A worker's file that can't be read is tried again whenever the worker is seen using it, and the bytes that are found go to every worker that has it unread. Where a release's path can't be looked at, what was last found there stands.
- Workers have to see the releases at the same paths as this tool does. For a container, run it inside.
- Rule 7 doesn't cover a worker that holds a write lease (`F_SETLEASE`) on a release's file, as Linux sends it SIGIO when we open that file. Reading may update a file's access time. A kernel that reports a named pipe's opens to fanotify might also have us wake that pipe's writer, which hasn't been seen.

### Links
- If `--current` points inside a release, as at its web root, that release is current. Any other folder that it points at is a release for the rest of that run.
- The current link leads nowhere if it's missing, even for a moment under `ln -sf`, or leads to a file or round in a loop. A watch then adds "(but the link now leads nowhere)" to the last current release, and still judges by that one. To start with such a link is an error.
- A file that's reached through a link is listed by its own path, and doesn't count again for the link. A link to identical bytes is an identical file. A link to a whole other release counts for nothing. A watch learns of links when it lists the releases.
- An inner link, which stays in its own release, is remembered after it's removed or repointed. One to the release's own top counts, unless another release's link of that name leads there too. One to a folder above the release doesn't.
- Before a worker is first called mixed, and for the final report, the releases that it loaded from are searched for inner links, even in ignored folders, which takes a while if those are huge. Until then, a worker that used a link in an ignored folder may be called outdated.

### Releases that change
- A removed release stays a candidate for the workers that loaded from it, with whatever was learned about it. Renaming a release and removing it at once can leave its workers undecided.
- A removed release doesn't explain a worker that never loaded from it. A worker with files from r1 and r3, which are all in r2 as well, becomes mixed when r2 is removed.
- A file that disappears from a release keeps its last known bytes, which each listing brings up to date. If it was never read, it counts as one that we couldn't compare. One that went before the first listing, or is only reached through a link to a folder, counts as missing.
- When a watch, or a later run with `--state`, finds that the current link has moved to a release that no worker has used, it forgets what that release held while it was being prepared. Without `--current` it never does.
- A single look lists the releases if it has `--state`, or before it calls a worker mixed, outdated or undecided. Otherwise it only looks for inner links, in those that the workers used.
- A watch lists the releases whenever one comes, goes or becomes current, and otherwise about every ten seconds for each thousand files. It remembers each name until the release is gone, and reads a used file again whenever it changes, so `--ignore` temporary files and large databases.
- A watch notices that a release's copy of a used file has arrived or changed at its next look. With many files it takes longer: about a second for each thousand, counted in every release.
- While a folder is uncovered, each answer and the final report warn on standard error, with the release and the reason, which may also be `fs.inotify.max_user_instances` or a lack of permission. The watch covers it within ten seconds of there being room. An answer waits until the folders from before its question have been tried.

### Workers
- A process is known by its number and its start time. A chosen number is still watched after it's reused.
- A chosen process that can't be found is taken to have ended. That gets a warning for `--pid` or `--tree`, and all is still well if the other workers fit.
- A worker stays a worker until it ends, even if it's renamed, runs `exec`, loses its parent, or isn't chosen by a later run with the same state.
- Brief reads only count once a process is a worker, so `--name` misses those from before a process takes that name, and all of those of a process that loses it again, as by an `exec`, before it's seen. `--tree` doesn't.
- A child has its parent's files as they were at the fork, with the bytes that the parent loaded, and keeps them when the parent ends or runs `exec`. Later reads aren't passed on, and nothing passes from child to parent. What a worker still holds after its own `exec` counts again.
- If a watch is frozen or falls behind, each read whose order with a fork or an `exec` is lost in that time counts, like a close call.
- Between runs with `--state`, a child inherits what was saved for its parent before the child began, and an `exec` drops what was saved. A single look without `--state` passes nothing on.
- Files only come down through workers, so one whose parent isn't a worker inherits nothing. A worker that adopts an orphan of another program passes it nothing but a close call. A worker that it came down from stays its ancestor in the restart order after the processes between them have ended, until it runs `exec`.
- A child that inherits 5,000 files costs about 1 MB until the first look after it ends, so keep `--interval` short for a server that forks for each request.
- A worker that's mixed and then ends or runs `exec` is announced by a watch, but isn't in the final report or the exit code.

### Short lists
- A short list has the fewest files that rule out every release, and at least five, and ends with a line such as `and 3 more (see --all-files)`. Of several such lists, it's the one whose last file comes earliest in the full list, then whose last but one does, and so on. It also rules out each removed release that the worker loaded from, even one that no line names.
- The search for the fewest is cut off after 100,000 dead ends, as it can be with dozens of releases. The list may then be much longer than another that would do, but if it has more than five files, none of them can be left out.
- An asker gets short lists unless it gives `--all-files`, whichever way the watch was started.

### Asking
- A question makes the watch take a look, list the releases and announce what it finds, whatever its `--interval`. The answer waits for the brief reads from before the question to be confirmed, which takes about four seconds. Dozens of workers with thousands of conflicting files each can make it take ten seconds or more.
- An asker waits for as long as the watch is working on its answer, and gives up if the watch stops or is silent for ten seconds. A watch that's stuck because nobody reads its output still gathers evidence, but is silent to askers.
- With `--pid`, the restart order keeps the named workers' ancestors too. A named process that isn't a worker gets a warning, and doesn't become one.
- An answer leaves out the askers themselves, which `--tree` or `--name` may choose, unless they've been seen using a release. The watch's other warnings, as of a `--pid` that isn't running, aren't part of it.
- `--wait` ends when the exit code would be 0 and no restart is suggested. It asks again every half second, and once more when the time is up, so `--wait 0s` asks once. It fails if the watch stops, even if another takes its place.
- Several may ask or wait at once. A watch holds half as many questions as it may have open files, and any more wait their turn.
- A watch with `--state` keeps its socket until it stops, even at an error. One that a killed watch left is replaced by the next. A watch that can't make its socket warns and carries on. A run that isn't a watch can't be asked.

### The state folder
- A watch saves once a minute and when it stops, even at an error. Saved evidence is dropped after a reboot. Only one run may use a state folder at a time.
- Damaged evidence is an error, and is left as it is. So is a symbolic link in its place, even one that stays in the folder.
- A folder that the tool creates is for its own user alone, and one that exists keeps its owner and mode. Access control lists count like the mode. Each run warns if another user owns the folder or can write to it.
- A state folder is refused if it, or a link that `--state` names, is another user's and is in a folder that others can write to, such as /tmp.
- It's also refused in the `--releases` folder, where it would become a release. That it's outside the releases is checked again at each save.

### Older versions
- An older version's evidence opens, and its watch can be asked, and answers as that version did. An older version calls newer evidence damaged, and one from before a broken link was reported can't read a newer watch's answer.
- Evidence from a version that didn't follow forks is passed on only to children that began after its last save, and an `exec` before the next run doesn't show.
