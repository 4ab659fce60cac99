# Reviews

## 2027-01-09, at db0ce13
I found three bugs. Everything below was seen with the built program and real processes, as root on 4 cores, unless it says otherwise.

### What I tried
These all went right:
- 400 drawn layouts of 2 to 11 releases, against a model of my own: the verdict, the exit code, each line, the short list, its count and `--all-files`.
- A file in one release that's a folder in another, a link loop among the releases, names that aren't UTF-8 or end in " (deleted)", and ten `--ignore` patterns.
- Under a watch: 12,000 folders copied or moved in, a release renamed, `nohup`, `timeout`, and a minute of constant forks and execs with looks and asks.
- Evidence that's cut short, a state folder that has a long path, is a link or is removed, and a restart.

One thing couldn't be tried. A kernel that reports a named pipe's opens to fanotify would have the watch open that pipe, which might wake a blocked writer and lose its data (rule 7). This kernel doesn't report them, and a pipe in a release worked as usual.

### Bugs
Bugs 1 and 2 use this deploy, with N releases:
- r01 to the last but one have the same 5,000 small files, lib/f0.py to lib/f4999.py, as hard links. In the last release, which is current, all 5,000 differ. Each release has its own app.py and form.html.
- A watch runs with `--releases releases --current current --state state`, and chooses all the processes below.
- One worker reads the 5,000 files from the last release but one, and then current/app.py. It forks 63 children, so 64 workers are mixed. Leave the watch 15 s to settle.

**1. Asking makes a watch miss a mixed worker, or call a sound one mixed.** NOTES.md's rule 9 says that asking never loses evidence and never makes a worker mixed wrongly. Take N = 20, where an ask takes 5 to 8 s.
- *Missed.* Another worker has read and closed r20/app.py. Start one `--ask`. A second later, move a new release r21 in, and point the link at it. A second after that, the worker reads and closes current/form.html, which differs. It should be MIXED, and without the ask it was, in 3 runs of 3. With the ask, the final report said "fits r20, by 1 file" in 3 runs of 3, with no warning. In a run like these, a later `--ask --pid` for the worker exited with 0.
- *Wrongly mixed.* Ten more workers start, 0.7 s apart. Each reads and closes r19/app.py, waits 1.5 s, runs `exec`, and reads current/form.html. Each should fit r20, and with nobody asking none was mixed. While `--ask --wait 12s` ran, as in README.md's deploy script, 5 of the 10 became MIXED, by r19/app.py and r20/form.html. They stayed so, and that was saved. With N = 30 it was 8 of 10, and with 2 or 10 it was none.

**2. With many releases and mixed workers, a healthy watch can't be asked at all.** Take N = 50. Every `--ask` printed nothing, said "the watch that's using state didn't answer", and exited with 2 after about 11 s. So did `--ask --order`, which prints no files, and `--ask --pid` for one worker. They should give the report or the order and exit with 1: the watch was running, and README.md says that an answer usually takes a fraction of a second. Its deploy script would restart nobody, just when 64 workers are mixed. An ask took 0.4 s with N = 2, 1.4 s with 10, and 9 s with 30.

**3. A database that's open for writing makes its worker mixed, if it's also mapped.** A worker holds r1/app.py, and the link moves to r2. The worker creates current/cache.db with SQLite, sets `PRAGMA mmap_size=1000000`, inserts 100 rows and reads them. It then has the file open for writing, and mapped read-only. NOTES.md says that files that are open for writing don't count, so it should fit r1, be outdated and give exit code 0, as it does with `mmap_size=0`. A single look said MIXED, listed "r2/cache.db fits only r2", and exited with 1.

### For the owner to decide
README.md or NOTES.md names each of these limits, so they aren't bugs, but they could hurt.

A mixed or outdated worker passes, with exit code 0 and no warning:
- **A server that becomes a daemon after it has loaded its code.** It read r1/app.py under a watch, forked twice with each parent ending at once, and read r2/form.html after the deploy. `--ask --wait` said that it fits r2.
- **A watch that starts after its workers.** It knows nothing of their earlier reads, and doesn't say so. The same two reads gave "fits r2".
- **A release that's removed before the first look.** A worker that held only r1/app.py "fits r1" and no restart is suggested, though r1 is gone and r2's app.py differs.
- **A folder that's refilled,** or **releases made of links into a shared store.** Old code with a new form passed in both.
- **A watch that's killed** loses up to a minute of evidence. A worker that an answer had just called mixed was only outdated in the next run.

A mixed worker is only undecided, with exit code 3:
- **The old release is removed before the late read.** Under a watch, a worker read r1/app.py, r1 was removed, and it read r2's form.html and a file that r1 never had. It was still in the restart order, as outdated.

A sound worker is called mixed, with exit code 1:
- **It reads an old file just before it reloads by `exec`.** That caught 10 workers of 10, with nobody asking. A busy server may do it at each reload.
- **Its parent opens a new file after the fork, within one `--interval`.** With 5 s, a file that was opened 3.5 s after the fork was passed on.
- **It imports a Python module whose source is identical in both releases,** since the two .pyc files differ.
- **Its release is half removed at the first look.**

Others:
- **A watch is silent while it hashes a large file.** After a worker mapped one of 20 GB, `--ask --wait 2m` gave up after 10 s and exited with 2.
- **A short list can be long when the search is cut off.** With 62 releases, 60 of which each patch 5 of 200 files, it showed 33 files, though two rule out every release.
