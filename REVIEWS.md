# Reviews

## 2027-01-07, at 709a6cf
**No bug was found.** Everything ran against the built watcher, on a local disk, as root. A network share, another user's files, a full disk and a power cut weren't tried.

### What was tried
- **Figures.** 5,600 random programs matched a separate model in exact fractions, in verdict, loads, crowning, warnings and which bends are listed. They used every method, bends at the ends of the bed, and 28 crowning ranges, some negative, with and without a step. The largest numbers allowed didn't overflow. Restarts that added, changed and removed a step gave the right values.
- **Text.** About 70 odd programs, 20 odd shop files and 12,000 randomly damaged programs, with repeated and escaped fields, byte order marks, deep nesting and a program inside another. None caused a panic.
- **Files.** Odd and long names, links and pipes at the watcher's own names, two programs swapped, a file cut short or held open, and folders renamed or moved in and out of `rejected/`.
- **Crashes and races.** 40 kills among 4,000 programs, and 500 corrections saved around the moment of rejection. No program was lost, and each ended with just the right file.
- **Size.** Eight files of 8 to 16 MiB took 2 s in all, and 40,000 new programs took 37 s.

### For the owner to decide
README.md or NOTES.md allows each of these, or leaves it open. Each was seen, and could hurt. The worst are first, and they use the example files.

1. **An overload can have an old crowning file beside it,** which tells the operator to run it. Each case is an accepted bracket that's overwritten with the chute. Should the operator have to check `program_sha256` before every run?
   - Its folder was moved elsewhere and replaced by a link, or renamed from `old` to `.old`. The crowning file stays for good, even after a restart. The link got one line in the log, and the dot none.
   - It was written through another hard link, even one inside the drop folder. The file stayed for 58 s.
   - Its folder is read-only, or the watcher is off. The file stays until that ends.
   - The watcher has just started on 40,000 programs. The file stayed for 5 s.
2. **An outer watcher approves what an inner one rejected.** A watcher on `drop/m2` with a 10 t/m machine rejected the bracket, and was stopped. One on `drop` then removed its reasons, and wrote `m2/rejected/a.bend.crowning.json`. Is README.md's warning enough?
3. **A lowered rating is ignored until a restart, and nothing is logged.** With the machine changed to 10 t/m in the shop file, the bracket was still accepted, at 24.44 t/m.
4. **A step can cost most of a step, with no warning.** With a step of 0.3, a bend that needs 0.790 gets 0.600. This is NOTES.md's first open question. A bend that needs 0.880 also passes with 0.600, though with a warning.
5. **A mistake can keep an overload out of the reasons,** though SPEC.md asks for every violated bend. That happens with an unknown `"author"` at the top, an unknown `"angle"` in the overloaded bend, or mistakes in 101 other bends. The program is still rejected, and the overload shows once the mistake is mended.
6. **Folders in `rejected/` don't get the permissions of the ones that they stand for.** With a umask of 022, a program of mode 644 went from a folder of mode 700 to one of 755, where anyone can read it. One from a group's folder of mode 775 also went to one of 755, where the group can't correct it or move it back.
7. **Renaming a folder removes and rewrites all its crowning files.** For 40,000 programs that took 50 s, and a new program elsewhere waited for all of it.
8. **A copy that closes its file and then pauses for 2 s is rejected in two halves,** as `a.bend` and `a.2.bend`.

### Harmless, but not quite as NOTES.md says
- A decimal in quotes, such as `"length_mm": "2500"` or `"step_mm": "0.05"`, is read as that number, and not refused as the wrong type.
- A program that's moved back to another folder or name, and passes, can leave its old reasons in `rejected/`. `rejected/j/b.bend` did, when moved to the top.
