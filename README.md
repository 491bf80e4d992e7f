# Tonnage and Crowning Watcher

Watches a folder and its subfolders for press brake bend programs, on Linux. It checks each bend's tonnage per metre against the punch, the die and the machine, and its force on each side against that side's limit.

- A program that passes, `job/a.bend`, gets `job/a.bend.crowning.json` beside it.
- One that fails is moved to `rejected/job/a.bend`, where `a.bend.reasons.txt` lists every violated bend.

**Run a program only if it has a crowning file.** The formulas below are for air bending. Check them against your machine's manual before you rely on them. NOTES.md has the rest of the rules.

## Running it
Build it with `stet release -o out/crownwatch`. Then try it:

    mkdir drop
    out/crownwatch --shop example/shop.json drop &
    cp example/bracket.bend example/chute.bend drop/
    sleep 3
    cat drop/bracket.bend.crowning.json drop/rejected/chute.bend.reasons.txt
    kill $!

It logs to standard error, and runs until it gets a signal. It exits with 2 if it can't start, and with 1 if it can't watch the folder, or the folder is removed or replaced.

The shop file is read at the start, and every program outside `rejected/` is then checked again. So restart the watcher after you change that file. If you have several machines, give each its own watcher and folder, and don't put one folder inside another. To resubmit a rejected program, move it back or drop a corrected one. If its old reasons come with it, the watcher removes them.

## The files
The **shop file** has the machine, and the materials, punches and dies by name. See [example/shop.json](example/shop.json), whose numbers are made up. Every field is required. Tonnes are metric, and `cylinder_spacing_mm` is from centre to centre.

A **program** is a JSON file whose name ends in `.bend`. `offset_mm` is from the middle of the bed to the middle of the bend, and is negative to the left. The program and each bend may also have a `note`. Any other field gets the program rejected.

    {
      "material": "S235",
      "thickness_mm": 3,
      "bends": [{ "length_mm": 400, "offset_mm": -650, "punch": "gooseneck", "die": "V24" }]
    }

A **crowning file** has each bend's `crowning_mm` and loads. Its `program_sha256` is the hash of the program that was checked, which shows up one that was changed while the watcher was off.

## The formulas
| | |
|-|-|
| Tonnes per metre | 1.42 × tensile strength in MPa × thickness² ÷ die opening ÷ 9.80665 |
| Force | tonnes per metre × the bend's length |
| Force on the right | force × (½ + offset ÷ cylinder spacing), and with − on the left |
| Crowning | force × `mm_per_100_t` ÷ 100 |

Each load is rounded up to a hundredth. If the crowning is outside the machine's range, the bend gets the nearest value in it and a `warning`.

## What's proved
**The check.** These start from the program and the shop file as they were read.
- The loads follow these formulas, and rounding never lowers one. So by the exact formulas too, no bend that passes is over the rating of its punch, its die or the machine, or over either side's limit.
- A program passes if and only if each of its bends names a material and tools that the shop has, lies on the bed, and is within the lowest of the three ratings and both side limits.
- A crowning file has the hash of the bytes that were checked, and one row for each bend, in order. A row has that bend's own loads, and the closest value in the machine's range to what it needs. It has a warning if and only if what it needs is outside that range.
- The reasons for a program that could be read list each violated bend once, in order, and no other. Under each is a line for every reason that's true of it, and for no other. The wording of those lines, including how their figures are printed, is only tested.

**The files.** These are about the calls that the watcher makes, and what the system answers.
- A check that ends without a failure leaves its program with the right crowning file, or moved to `rejected/` with its reasons. The only other endings are that there's no regular file, that it may be half written, or that it changed or went away meanwhile. A check only fails if a file call does.
- A crowning file is only written from a passing check of the bytes that were read from its program, against the shop file that was read at the start. A check removes any other crowning file, or if it fails, at least tries to.
- A program is only moved to `rejected/` if it fails its check, is too large or has too long a name. Before that, its crowning file is removed, its new name is found to have none, its own reasons are saved, and another look finds it unchanged. Each of those changes is synced to the disk. Which names are too long is only tested.
- A program gets neither kind of file until the system has been asked whether it's open for writing, and hasn't said that it is.
- Old reasons beside a program are removed before it's given a crowning file or moved. A check never leaves both beside it, even if it fails, unless the crowning file can't be removed. Noticing reasons that arrive later is only tested.
- A check only removes the reasons at its own name if it found a program there. It only removes or replaces any others, such as those in `rejected/`, if its last look found no program beside them.
- Nothing in `rejected/` is checked. Recognizing that folder under another spelling, on a disk that ignores capitals, is only tested.
- One check never writes both kinds of file. The watcher writes and removes no other kind, so never a program, and it only moves a file by the call that refuses to replace one.
- When the watcher handles the news that a program has changed, it queues that program, and tries to remove its crowning file if it was written to. A check that has to wait leaves it in the queue. That the news arrives and its turn comes is only tested.
- The watcher's own arithmetic can't overflow unnoticed.

A look and the change after it are separate calls, and no proof covers what someone else does between them. A correction that's saved in that instant is moved by mistake, and then moved back. If the power or the disk fails just then, it stays in `rejected/` with the reasons for the version before it. On NFS the move itself is two calls, and a correction that's saved between them is lost.

## What's checked as it runs
Each number in the shop file and in a program is checked against its range as it's read, and each name against its longest length.

## What's only tested
Reading the JSON, naming the files, noticing programs, keeping out of another watcher's folder, the timing of the waits, and trying again after a failure. That each program ends up accepted or rejected, and not both, over a whole run is tested on a simulated disk with kills, power cuts, a full disk and a programmer who saves at every possible moment, and with random moves of programs and reasons while the watcher is on or off. test/run.sh tries real files, up to the largest program.
