# Tonnage and Crowning Watcher

Watches a folder and its subfolders for press brake bend programs, on Linux. It checks each bend's tonnage per metre against the punch, the die and the machine, and its force on each side against that side's limit.

- A program that passes, `job/a.bend`, gets `job/a.bend.crowning.json` beside it.
- One that fails is moved to `rejected/job/a.bend`, where `a.bend.reasons.txt` lists every bend that's violated or has a mistake.

**Run a program only if it has a crowning file.** Check the formulas below, and the shop file's factors, against your machine's manual before you rely on them. NOTES.md has the rest of the rules.

## Running it
Build it with `stet release -o out/crownwatch`. Then try it:

    mkdir drop
    out/crownwatch --shop example/shop.json drop &
    cp example/bracket.bend example/chute.bend drop/
    sleep 3
    cat drop/bracket.bend.crowning.json drop/rejected/chute.bend.reasons.txt
    kill $!

It logs to standard error, and runs until it gets a signal. It exits with 2 if it can't start, and with 1 if it can't watch the folder, or the folder is removed or replaced.

To resubmit a rejected program, move it back or drop a corrected one. If its old reasons come with it, the watcher removes them.

A program passes through the hidden folder `.crownwatch-holding` on its way to `rejected/`. Don't remove that by hand. If a crash or a failing disk strands a program there, the watcher brings it back at its next start, or within a minute or so of the disk working again.

## Limits
**The watcher can only check the method that a program states.** A bend that's coined at the machine, but written as an air bend or with no method, is checked for a fraction of its real load. So `it would pass as an air bend` is a reason to change how the part is bent, and not just the word in its program.

**A changed program may still have its old crowning file,** and the press brake can't check `program_sha256` to find out. That's so:
- while the watcher is off
- until the program's turn comes, after a start or a flood of changes
- for a minute or so, if another machine changed it on a network share
- for as long as its folder is read-only to the watcher

To check by hand, run `sha256sum job/a.bend`, or on Windows `certutil -hashfile job\a.bend SHA256`. Only run the program if that prints the `program_sha256` in `job/a.bend.crowning.json`.

**One watcher's folder must never be inside another's.** While the inner watcher is stopped, the outer one would check its programs, even the rejected ones, against the wrong shop file. If you have several machines, give each its own watcher, and put their folders side by side.

**A changed shop file takes a restart.** Until then, programs pass against the old ratings, and get values in the old step. Each start checks every program outside `rejected/` again, and brings its crowning file up to date.

## The files
The **shop file** has the machine, and the materials, punches and dies by name. See [example/shop.json](example/shop.json), whose numbers are made up. Tonnes are metric, and `cylinder_spacing_mm` is from centre to centre. Every field is required, apart from these:
- `factors` has a number for any of `bottom`, `coin` and `hem`, with up to two decimal places. The first two are 1 to 20, and `hem` is 0.1 to 5. None has a default, so a bend fails if its method's factor is missing.
- A punch's or a die's `methods` lists those that it's made for, and a bend by any other fails. Without one, it's made for air bending alone.
- A die that's made for hemming alone may leave out `opening_mm`.
- The machine's `crowning` may have a `step_mm`, which is one click of its dial, as in `"crowning": { "min_mm": 0, "max_mm": 0.8, "mm_per_100_t": 0.6, "step_mm": 0.05 }`. It's 0.001 to 1, with up to three decimal places. The watcher won't start unless some whole number of steps is between `min_mm` and `max_mm`.

A **program** is a JSON file whose name ends in `.bend`. `offset_mm` is from the middle of the bed to the middle of the bend, and is negative to the left. A bend may have a `method`, which is `"air"`, `"bottom"`, `"coin"` or `"hem"`, and without one it's `"air"`. A hem is two bends: an ordinary one, and then the `"hem"` stroke that flattens it. The program and each bend may also have a `note`. Any other field gets the program rejected.

    {
      "material": "S235",
      "thickness_mm": 3,
      "bends": [{ "length_mm": 400, "offset_mm": -650, "punch": "gooseneck", "die": "V24" }]
    }

A **crowning file** has each bend's `crowning_mm` and loads, and the `method` that was checked unless that's air. Its `program_sha256` is the hash of the program that was checked, which shows up one that was changed while the watcher was off.

## The formulas
| | |
|-|-|
| Tonnes per metre, air bending | 1.42 × tensile strength in MPa × thickness² ÷ die opening ÷ 9.80665 |
| Tonnes per metre, bottoming or coining | that method's factor × the formula for air bending |
| Tonnes per metre, hemming | the `hem` factor × tensile strength in MPa × thickness ÷ 9.80665, whatever the die |
| Force | tonnes per metre × the bend's length |
| Force on the right | force × (½ + offset ÷ cylinder spacing), and with − on the left |
| Crowning | force × `mm_per_100_t` ÷ 100 |

Each load is rounded up to a hundredth, and tonnes per metre only once, after the factor. Crowning is rounded to three decimal places. If that's outside the machine's range, the bend gets the nearest value in it and a `warning`.

With a `step_mm`, that figure is then rounded to the nearest whole number of steps, counted from zero, and one that's exactly halfway goes up. So with a step of 0.05, 0.374 becomes 0.350 and 0.375 becomes 0.400. Rounding earns no warning, and never leaves the range: with a `max_mm` of 0.8 and a step of 0.3, 0.790 becomes 0.600.

## What's proved
**The check.** These start from the program and the shop file as they were read.
- The loads follow these formulas, and rounding never lowers one. So by its method's exact formula too, no bend that passes is over the rating of its punch, its die or the machine, or over either side's limit.
- No bend passes by a method that its punch or its die isn't made for, or that needs a factor the shop hasn't given.
- A program passes if and only if the JSON reader finds no mistake in it, and each of its bends names a material and tools that the shop has, has any factor that it needs and tools that are made for its method, lies on the bed, and is within the lowest of the three ratings and both side limits.
- A crowning file has the hash of the bytes that were checked, and one row for each bend, in order. A row has that bend's own method unless that's air, its own loads, and the closest value in the machine's range to what it needs. It has a warning if and only if what it needs is outside that range.
- With a step, every value is a whole number of steps and is still in the range. It's the closest such value to what's needed, and the higher if two are as close. Unless it has a warning, it's less than a step from what's needed.
- A step never changes whether a bend passes, its loads or its reasons.
- The reasons for a program that could be read bend by bend list each bend that's violated or has a mistake once, in order, and no other. Under each is its mistake, or else a line for every reason that's true of it and for no other. Unknown names come first, then a missing factor, then an unsuited punch and die, and then the rest. `it would pass as an air bend` comes last, under just the bottomed and coined bends that would. Splitting a file that has mistakes into its bends is only tested, and so is the wording of the lines, including how their figures are printed.

**The files.** These are about the calls that the watcher makes, and what the system answers.
- A check that ends without a failure leaves its program with the right crowning file, or moved to `rejected/` with its reasons. The only other endings are that there's no regular file, that it may be half written, or that it changed or went away meanwhile. A check only fails if a file call does.
- A crowning file is only written from a passing check of the bytes that were read from its program, against the shop file that was read at the start. A check removes any other crowning file, or if it fails, at least tries to.
- A program only leaves its place if it fails its check, is too large or has too long a name. Before that, its crowning file is removed, its own reasons are saved, and another look finds it unchanged. Each of those changes is synced to the disk. Which names are too long is only tested.
- It leaves by a plain rename, to a name in the holding folder that was found free. Every other move starts from that folder, so the kind that takes two calls on NFS never starts from a name that people save to.
- A check only moves it on to `rejected/` if, in the holding folder, it has no known writer and is then found to be the version that the reasons at its new name are about. That name was found to have no crowning file. A check that doesn't fail leaves nothing of its own in the holding folder. Finding a program that's stranded there is only tested.
- A program gets neither kind of file until the system has been asked whether it's open for writing, and hasn't said that it is.
- Old reasons beside a program are removed before it's given a crowning file or moved. A check never leaves both beside it, even if it fails, unless the crowning file can't be removed. Noticing reasons that arrive later is only tested.
- A check only removes the reasons at its own name if it found a program there. It only removes or replaces any others, such as those in `rejected/`, if its last look found no program beside them.
- Nothing in `rejected/` is checked. Recognizing that folder under another spelling, on a disk that ignores capitals, is only tested.
- One check never writes both kinds of file. The watcher writes and removes no other kind of file, so never a program, and it only moves a file out of the holding folder by the call that refuses to replace one.
- When the watcher handles the news that a program has changed, it queues that program, and tries to remove its crowning file if it was written to. A check that has to wait leaves it in the queue. That the news arrives and its turn comes is only tested.
- The watcher's own arithmetic can't overflow unnoticed.

A look and the change after it are separate calls, and no proof covers what someone else does between them. A correction that's saved just before the move is taken to the holding folder by mistake, and then moved back. The watcher can't see that another machine or another user has a program open, so what they write into it after the last look ends up in `rejected/`. A save by a rename, as editors make, isn't affected.

## What's checked as it runs
Each number in the shop file and in a program is checked against its range as it's read, and each name against its longest length. So are each tool's `methods`, that a die has any opening that it needs, and that the crowning range has room for a whole number of steps.

## What's only tested
Reading the JSON, including that no `method` or `methods` means air and no `step_mm` means no step, what's logged, naming the files, noticing programs, keeping out of another watcher's folder, clearing up the holding folder, the timing of the waits, and trying again after a failure. That each program ends up accepted or rejected, and not both, over a whole run is tested on a simulated disk with kills, power cuts, a full disk and a programmer who saves at every possible moment, also just before a crash and in the middle of a move on NFS, and with random moves of programs and reasons while the watcher is on or off. test/run.sh tries real files, up to the largest program.
