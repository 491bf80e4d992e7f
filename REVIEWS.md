# Reviews

## 2027-01-07, second review, at 8efdb1b
**One bug was found.** It rejects a good program, and passes no overload.

### Bug: a busy watcher splits a program that's still being written, and rejects both halves
**Input.** A good program is appended to in pieces, as a script does with `>>`, and never rests for more than 0.2 s. Meanwhile, someone renames a folder of accepted programs. After `stet build`, in bash:

    mkdir -p drop/job
    for i in $(seq 6000); do cp example/bracket.bend drop/job/p$i.bend; done
    tmp/main --shop example/shop.json drop 2> log &
    until [ "$(grep -c accepted log)" = 6000 ]; do sleep 1; done; sleep 3
    (sleep 1; mv drop/job drop/done) &
    fold -w 4 example/bracket.bend | while IFS= read -r piece; do
      printf %s "$piece" >> drop/a.bend; sleep 0.2
    done
    sleep 3; grep a.bend log; kill %1

**Right answer.** `a.bend` stays whole and is accepted, as it is without the `mv`. NOTES.md says that a program "is checked once it has gone a second without changing". This isn't case 8 of the first review, where the writer paused for 2 s.

**What it did,** in 5 runs of 5. It moved the first 47 to 63 bytes to `rejected/a.bend`, and the rest later became `rejected/a.2.bend`. Both were rejected as broken JSON, and no whole copy was left.

The release build does the same. With the bracket written a line every 0.5 s, it also happened in these cases:
- The renamed folder had only 150 programs, and strace made each sync take 10 ms longer, as on a slow disk (2 runs of 2).
- Nothing was renamed. Four 16 MB programs and then a whole `a.bend` were moved in, and 1.1 s later `a.bend` was emptied and written again (4 runs of 4).

### What else was tried
This used the build from `stet release`, which passes. Other users' files were made by `chown`, with the watcher's capabilities dropped. A network share, a real full disk and a power cut still weren't tried.

- **Permissions and failures.** Another user's good, bad, private and stalled programs, a sticky folder, saves that fail and later work, and running out of watches. The failures came from a file size limit and from strace.
- **Folders.** 32 random runs of making, hiding, swapping and moving folders in and out, after which every accepted program was overwritten. None was lost or missed. Also 1,500 levels of folders, and the drop folder given as a link, `.` or `..`.
- **Other processes.** `nohup`, leases, locks, mapped files, and opens that race the check.
- **Text.** About 45 programs and 7 shop files, with huge exponents, numbers that would wrap, repeated tools, half surrogates and Windows encodings.
- **Size.** 150,000 programs took 175 s, and ended with 69 MB in use. Memory and open files stayed level over 12,000 more that came and went.

### For the owner to decide
Each was seen, and none is in the first review.

1. **More ways for an overload to keep an old crowning file,** which README.md's limits don't list. Should the watcher prevent them, or README.md name them?
   - At the start, its folder is one that the watcher can write to but not list, such as another user's of mode 733. The file stays until the mode changes, with one line in the log.
   - It was changed while the watcher was off, and some other process holds a `flock` on its folder. The file stays while that lasts, and the log blames "another watcher".
   - A process holds a lease on a different program, as a file server may, and doesn't give it up. The whole watcher stalled for 45 s, with nothing logged.
   - The system ran out of watches. Even in a folder that was already watched, the file stayed for 57 s. The log says "too many files are open".
   - It was written through a memory map that's still open. The file stayed for 59 s.
2. **Archiving `rejected/` by renaming it doesn't work.** As `rejected-2026`, it lost its programs and their reasons within seconds. They were checked again, and went to `rejected/rejected-2026/`.
3. **A program in `rejected/` can have both kinds of file.** After `cp j/* rejected/j/`, a corrected `a.bend` there had its crowning file and the old version's reasons, and kept them. Rule 7 says "never both, however it got there", but nothing in `rejected/` is checked. Which is meant?

Harmless: `rm -r` of a folder that had just been accepted once failed with "Directory not empty", as the watcher wrote a crowning file in it again.

## 2027-01-07, at 709a6cf
**No bug was found.** Everything ran against the built watcher, on a local disk, as root. A network share, another user's files, a full disk and a power cut weren't tried.

### What was tried
- **Figures.** 5,600 random programs matched a separate model in exact fractions, in verdict, loads, crowning, warnings and which bends are listed. They used every method, bends at the ends of the bed, and 28 crowning ranges, some negative, with and without a step. The largest numbers allowed didn't overflow. Restarts that added, changed and removed a step gave the right values.
- **Text.** About 70 odd programs, 20 odd shop files and 12,000 randomly damaged programs, with repeated and escaped fields, byte order marks, deep nesting and a program inside another. None caused a panic.
- **Files.** Odd and long names, links and pipes at the watcher's own names, two programs swapped, a file cut short or held open, and folders renamed or moved in and out of `rejected/`.
- **Crashes and races.** 40 kills among 4,000 programs, and 500 corrections saved around the moment of rejection. No program was lost, and each ended with just the right file.
- **Size.** Eight files of 8 to 16 MiB took 2 s in all, and 40,000 new programs took 37 s.

### For the owner to decide
README.md or NOTES.md allows each of these, or leaves it open. Each was seen, and could hurt. The worst are first, and they use the example files.

1. **An overload can have an old crowning file beside it,** which tells the operator to run it. Each case is an accepted bracket that's overwritten with the chute. Should the operator have to check `program_sha256` before every run?
   - Its folder was moved elsewhere and replaced by a link, or renamed from `old` to `.old`. The crowning file stays for good, even after a restart. The link got one line in the log, and the dot none.
   - It was written through another hard link, even one inside the drop folder. The file stayed for 58 s.
   - Its folder is read-only, or the watcher is off. The file stays until that ends.
   - The watcher has just started on 40,000 programs. The file stayed for 5 s.
2. **An outer watcher approves what an inner one rejected.** A watcher on `drop/m2` with a 10 t/m machine rejected the bracket, and was stopped. One on `drop` then removed its reasons, and wrote `m2/rejected/a.bend.crowning.json`. Is README.md's warning enough?
3. **A lowered rating is ignored until a restart, and nothing is logged.** With the machine changed to 10 t/m in the shop file, the bracket was still accepted, at 24.44 t/m.
4. **A step can cost most of a step, with no warning.** With a step of 0.3, a bend that needs 0.790 gets 0.600. This is NOTES.md's first open question. A bend that needs 0.880 also passes with 0.600, though with a warning.
5. **A mistake can keep an overload out of the reasons,** though SPEC.md asks for every violated bend. That happens with an unknown `"author"` at the top, an unknown `"angle"` in the overloaded bend, or mistakes in 101 other bends. The program is still rejected, and the overload shows once the mistake is mended.
6. **Folders in `rejected/` don't get the permissions of the ones that they stand for.** With a umask of 022, a program of mode 644 went from a folder of mode 700 to one of 755, where anyone can read it. One from a group's folder of mode 775 also went to one of 755, where the group can't correct it or move it back.
7. **Renaming a folder removes and rewrites all its crowning files.** For 40,000 programs that took 50 s, and a new program elsewhere waited for all of it.
8. **A copy that closes its file and then pauses for 2 s is rejected in two halves,** as `a.bend` and `a.2.bend`.

### Harmless, but not quite as NOTES.md says
- A decimal in quotes, such as `"length_mm": "2500"` or `"step_mm": "0.05"`, is read as that number, and not refused as the wrong type.
- A program that's moved back to another folder or name, and passes, can leave its old reasons in `rejected/`. `rejected/j/b.bend` did, when moved to the top.
