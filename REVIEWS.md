# Reviews

## 2027-01-09, at db0ce13
I found three bugs. Everything below was seen with the built program and real processes, as root on 4 cores, unless it says otherwise.

### What I tried
These all went right:
- 400 drawn layouts of 2 to 11 releases, against a model of my own: the verdict, the exit code, each line, the short list, its count and `--all-files`.
- A file in one release that's a folder in another, a link loop among the releases, names that aren't UTF-8 or end in " (deleted)", and ten `--ignore` patterns.
- Under a watch: 12,000 folders copied or moved in, a release renamed, `nohup`, `timeout`, and a minute of constant forks and execs with looks and asks.
- Evidence that's cut short, a state folder that has a long path, is a link or is removed, and a restart.

One thing couldn't be tried. A kernel that reports a named pipe's opens to fanotify would have the watch open that pipe, which might wake a blocked writer and lose its data (rule 7). This kernel doesn't report them, and a pipe in a release worked as usual.

### Bugs
Bugs 1 and 2 use this deploy, with N releases:
- r01 to the last but one have the same 5,000 small files, lib/f0.py to lib/f4999.py, as hard links. In the last release, which is current, all 5,000 differ. Each release has its own app.py and form.html.
- A watch runs with `--releases releases --current current --state state`, and chooses all the processes below.
- One worker reads the 5,000 files from the last release but one, and then current/app.py. It forks 63 children, so 64 workers are mixed. Leave the watch 15 s to settle.

**1. Asking makes a watch miss a mixed worker, or call a sound one mixed.** NOTES.md's rule 9 says that asking never loses evidence and never makes a worker mixed wrongly. Take N = 20, where an ask takes 5 to 8 s.
- *Missed.* Another worker has read and closed r20/app.py. Start one `--ask`. A second later, move a new release r21 in, and point the link at it. A second after that, the worker reads and closes current/form.html, which differs. It should be MIXED, and without the ask it was, in 3 runs of 3. With the ask, the final report said "fits r20, by 1 file" in 3 runs of 3, with no warning. In a run like these, a later `--ask --pid` for the worker exited with 0.
- *Wrongly mixed.* Ten more workers start, 0.7 s apart. Each reads and closes r19/app.py, waits 1.5 s, runs `exec`, and reads current/form.html. Each should fit r20, and with nobody asking none was mixed. While `--ask --wait 12s` ran, as in README.md's deploy script, 5 of the 10 became MIXED, by r19/app.py and r20/form.html. They stayed so, and that was saved. With N = 30 it was 8 of 10, and with 2 or 10 it was none.

**2. With many releases and mixed workers, a healthy watch can't be asked at all.** Take N = 50. Every `--ask` printed nothing, said "the watch that's using state didn't answer", and exited with 2 after about 11 s. So did `--ask --order`, which prints no files, and `--ask --pid` for one worker. They should give the report or the order and exit with 1: the watch was running, and README.md says that an answer usually takes a fraction of a second. Its deploy script would restart nobody, just when 64 workers are mixed. An ask took 0.4 s with N = 2, 1.4 s with 10, and 9 s with 30.

**3. A database that's open for writing makes its worker mixed, if it's also mapped.** A worker holds r1/app.py, and the link moves to r2. The worker creates current/cache.db with SQLite, sets `PRAGMA mmap_size=1000000`, inserts 100 rows and reads them. It then has the file open for writing, and mapped read-only. NOTES.md says that files that are open for writing don't count, so it should fit r1, be outdated and give exit code 0, as it does with `mmap_size=0`. A single look said MIXED, listed "r2/cache.db fits only r2", and exited with 1.

### For the owner to decide
README.md or NOTES.md names each of these limits, so they aren't bugs, but they could hurt.

A mixed or outdated worker passes, with exit code 0 and no warning:
- **A server that becomes a daemon after it has loaded its code.** It read r1/app.py under a watch, forked twice with each parent ending at once, and read r2/form.html after the deploy. `--ask --wait` said that it fits r2.
- **A watch that starts after its workers.** It knows nothing of their earlier reads, and doesn't say so. The same two reads gave "fits r2".
- **A release that's removed before the first look.** A worker that held only r1/app.py "fits r1" and no restart is suggested, though r1 is gone and r2's app.py differs.
- **A folder that's refilled,** or **releases made of links into a shared store.** Old code with a new form passed in both.
- **A watch that's killed** loses up to a minute of evidence. A worker that an answer had just called mixed was only outdated in the next run.

A mixed worker is only undecided, with exit code 3:
- **The old release is removed before the late read.** Under a watch, a worker read r1/app.py, r1 was removed, and it read r2's form.html and a file that r1 never had. It was still in the restart order, as outdated.

A sound worker is called mixed, with exit code 1:
- **It reads an old file just before it reloads by `exec`.** That caught 10 workers of 10, with nobody asking. A busy server may do it at each reload.
- **Its parent opens a new file after the fork, within one `--interval`.** With 5 s, a file that was opened 3.5 s after the fork was passed on.
- **It imports a Python module whose source is identical in both releases,** since the two .pyc files differ.
- **Its release is half removed at the first look.**

Others:
- **A watch is silent while it hashes a large file.** After a worker mapped one of 20 GB, `--ask --wait 2m` gave up after 10 s and exited with 2.
- **A short list can be long when the search is cut off.** With 62 releases, 60 of which each patch 5 of 200 files, it showed 33 files, though two rule out every release.

## 2027-01-09, at d5ab0f1
This second review looked where the first didn't, and found five more bugs. Each was seen with the built program and real processes, as root on 4 cores. The options were `--releases releases --current current` and a `--name` that chose every worker, unless it says otherwise. The code hasn't changed since the first review, whose bugs I didn't try again.

### What I tried
These all went right:
- 2,001 workers, of which 1,000 were mixed. An ask took 0.3 s.
- Short lists for 64 mixed workers among 62 releases, in a look of 1.1 s.
- Brief reads in hidden folders, and a watch whose working folder was a release that was then removed, with absolute paths and with relative ones.
- Huge, tiny, empty and malformed values for `--for`, `--interval`, `--wait`, `--pid`, `--tree`, `--name` and `--ignore`.

I didn't try other users, mounts or containers.

### Bugs
**1. With nobody asking, a watch misses reads in a new release for seconds after an ordinary deploy.** NOTES.md says that it notices a new release or folder in about a tenth of a second, plus any listing that's under way. Each worker below should be MIXED, with exit code 1. Those that were missed only "fit" the old release, and there was no warning.
- *Many releases.* r01 to r50 have the same 5,000 small files in lib/, as hard links, and each has its own app.py. Under a watch, a worker reads current/lib/* and current/app.py from r50, and forks 63 children. Twenty more workers read and close current/app.py. Nobody is mixed. After 15 s, run `mkdir releases/r51; cp -al releases/r50/lib releases/r51/`. A second later, write its app.py and tpl/new.html, and half a second after that, move the link. The twenty then read and close current/tpl/new.html, 0.25 s apart. All 20 were missed, and the watch exited with 0, in 3 runs of 3. With 30 releases the first 12 were missed, and with 20 the first 8. With 50 releases and no children, it was the first 12.
- *Clearing out an old release.* r1 to r5 each have a copy of one 1 GB file, which a worker holds open in r5. Twelve others have read r5/app.py. After 10 s, remove r1, which nobody uses. A second later, move a new release in, and half a second after that, move the link. The twelve then read and close current/form.html, which differs, 0.25 s apart. The first 11, 9 and 8 were missed in three runs. If r1 was left in place, none was.

**2. Links inside a release give wrong verdicts, both ways.** The workers here hold their files open, and each case is a single look.
- *Missed.* r1 and r2 have the same themes/a/ and themes/b/, whose base.html and form.html differ between a and b. r1/theme links to themes/a, and r2/theme to themes/b. A worker opens current/theme/base.html, the link moves to r2, and it opens current/theme/form.html. Neither release gives those bytes at those paths, so it should be MIXED. The look said "fits r1, r2" and "No restart is suggested", and exited with 0. README.md only warns of links that lead outside the releases.
- *Wrongly mixed.* r1/form.html is a file, and r2/form.html links to r2/themes/form.html, which has the same bytes. app.py differs. A worker opens current/app.py, the link moves to r2, and it opens current/form.html. It should fit r1, by rule 2 and by NOTES.md's "a link to identical bytes is an identical file". It does if r1 has the link and r2 the file. The look said MIXED, with "r2/themes/form.html fits only r2", and exited with 1. So it did for pnpm's layout, where foo links to .pnpm/foo@1.0 in r1 and to .pnpm/foo@1.1 in r2, though every byte was identical.

NOTES.md's "the same bytes at the same path" allows both answers, if it means the path after links are followed. But it doesn't say so, and the worker never used that path.

**3. Once the releases have about 200,000 folders between them, a watch stops covering the new release, and askers aren't told.** r01 to r10 each have 20,000 folders in node_modules, and the watch has `--ignore node_modules --state state`. A worker reads current/app.py from r10. Unpack r11 with the same folders and then tpl/x.html, and remove r01 and r02. Move the link 15 s later, and 2 s after that the worker reads and closes current/tpl/x.html. It should be MIXED. Both `--ask` and the final report said "fits r10, by 1 file", and exited with 0.

The only sign was one line on the watch's own standard error: "brief reads in …/r11 may be missed: … too many files are open". The limit that it had met wasn't on open files. Before the deploy, it held 202,020 of the 206,315 inotify watches that this machine allows each user, nearly all on ignored folders. Any other program of root's shares that allowance. Neither README.md nor NOTES.md names this limit.

**4. A brief read is lost if the worker has just written the file,** as with a compiled template. Under a watch, a worker has read r1/app.py, and the link moves to r2. It writes and closes a new file, current/cache. At once it opens that only for reading, and closes it 0.2 s later. NOTES.md says that this open counts, as do generated files, so the worker should be MIXED. Of 20 such workers, 16 were said to fit r1 "by 1 file", with no warning. It was the same if they wrote under another name and renamed it, and 5 of 20 if the read took 30 ms. All 20 were mixed if they closed the file at once, or waited 0.3 s before opening it.

**5. A worker that's mixed again just after an `exec` isn't announced again.** README.md says that a watch announces each worker that becomes mixed. A worker reads r1/app.py and r2/form.html, and is announced. It runs `exec` at once, and then reads r2/app.py and r1/form.html. That's a new conflict, but in 3 runs of 3 the watch printed nothing more until its final report, which was right. With a pause of 2 s after the `exec`, it was announced again.

### For the owner to decide
README.md or NOTES.md names or allows each of these, and the first review didn't list them.

All looks well, with exit code 0 and no warning:
- **A worker starts from the new release before the link moves,** as a canary does. r2 began as a copy of r1, and old.py was then deleted from it. A worker with r1/old.py and r2/form.html "fits r2", and no restart is suggested. Without the canary, it's mixed.
- **A release is copied with an absolute link in it.** After `cp -a`, r2/views still led to r1/templates. A worker with r1/templates/form.html and r2/app.py "fits r2", though both files differ, and it never used that link.
- **A release has a link that goes through the current one.** With views leading to current/templates, r1 explains r2's templates. A worker with old code and a new form was only outdated.
- **The link is moved to a folder that isn't there,** as by a typo. `--ask --wait` went on saying "Current: r1", so README.md's deploy script would pass.

A sound worker is called mixed, with exit code 1:
- **The link points at a web root, and the releases are named one by one.** After it moved to r2/public, the watch took that for a release called "public". A worker that had read only identical style sheets was mixed.
- **A deploy moves node_modules from the old release to the new,** while a worker holds a file in it.

And any process that can read the state folder can keep a watch from starting, by holding `flock` on the folder. The watch says "another halfold is using state", and exits with 2. I only tried that as root.
