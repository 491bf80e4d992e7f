# Tonnage and Crowning Watcher

Watches a folder and its subfolders for press brake bend programs, on Linux. It checks each bend's tonnage per metre against the punch, the die and the machine, and its force on each side against that side's limit.

- A program that passes, `job/a.bend`, gets `job/a.bend.crowning.json` beside it.
- One that fails is moved to `rejected/job/a.bend`, where `a.bend.reasons.txt` lists every bend that's violated or has a mistake.

**Run a program only if it has a crowning file.** Check the formulas below, and the shop file's factors, against your machine's manual before you rely on them. NOTES.md has the rest of the rules.

## Running it
Build it with `stet release -o out/crownwatch`. Then try it:

    mkdir drop
    out/crownwatch --shop example/shop.json drop &
    cp example/bracket.bend example/chute.bend drop/
    sleep 3
    cat drop/bracket.bend.crowning.json drop/rejected/chute.bend.reasons.txt
    kill $!

It logs to standard error, and runs until it gets a signal. It exits with 2 if it can't start, and with 1 if it can't watch the folder at the start, or the folder is removed or replaced. If the system runs out of watches later, it lists the folder every 2 seconds until there are some again.

To resubmit a rejected program, move it back or drop a corrected one. If its old reasons come with it, the watcher removes them. The folders that the watcher makes in `rejected/` get the mode and group of those they stand for, and their owner too if it runs as root. If it isn't root, put it in the programmers' groups, or they may not be able to move their programs back.

To archive `rejected/`, move it out of the drop folder. Under another name inside it, its programs would be checked and rejected again.

A program passes through the hidden folder `.crownwatch-holding` on its way to `rejected/`. Don't remove that by hand. If a crash or a failing disk strands a program there, the watcher brings it back at its next start, or within a minute or so of the disk working again.

## Limits
**The watcher can only check the method that a program states.** A bend that's coined at the machine, but written as an air bend or with no method, is checked for a fraction of its real load. So `it would pass as an air bend` is a reason to change how the part is bent, and not just the word in its program.

**A changed program may still have its old crowning file,** and the press brake can't check `program_sha256` to find out. That's so:
- while the watcher is off
- until the program's turn comes, after a start or a flood of changes
- for a minute or so, if another machine changed it on a network share, or it was changed through another hard link
- for a few seconds, while the system has run out of watches
- after a write through a memory map, which the system doesn't report
- for as long as its folder is read-only to the watcher, or can't be listed by it
- for good, in a folder that isn't watched: one that's a link, or whose name starts with a dot

To check by hand, run `sha256sum job/a.bend`, or on Windows `certutil -hashfile job\a.bend SHA256`. Only run the program if that prints the `program_sha256` in `job/a.bend.crowning.json`.

**A copy that closes its file and pauses for over a second may be split.** What has arrived is then rejected as broken, and the rest becomes a second program. Keep the file open, or write it under a name that doesn't end in `.bend` and then rename it.

**A folder that's in `rejected/` already keeps its permissions,** even if the one that it stands for is more private. If an earlier version of the watcher made it, or you've changed who may use a folder, set its permissions by hand or archive `rejected/`. And a stranded program comes back at the top of the drop folder, however private its own was, if a file has taken that folder's name.

**One watcher's folder must never be inside another's.** While the inner watcher is stopped, the outer one would check its programs, even the rejected ones, against the wrong shop file. If you have several machines, give each its own watcher, and put their folders side by side.

**A changed shop file takes a restart.** Until then, programs pass against the old ratings, and get values in the old step. Each start checks every program outside `rejected/` again, and brings its crowning file up to date.

## The files
The **shop file** has the machine, and the materials, punches and dies by name. See [example/shop.json](example/shop.json), whose numbers are made up. Tonnes are metric, and `cylinder_spacing_mm` is from centre to centre. Every field is required, apart from these:
- `factors` has a number for any of `bottom`, `coin` and `hem`, with up to two decimal places. The first two are 1 to 20, and `hem` is 0.1 to 5. None has a default, so a bend fails if its method's factor is missing.
- A punch's or a die's `methods` lists those that it's made for, and a bend by any other fails. Without one, it's made for air bending alone.
- A die that's made for hemming alone may leave out `opening_mm`.
- The machine's `crowning` may have a `step_mm`, which is one click of its dial, as in `"crowning": { "min_mm": 0, "max_mm": 0.8, "mm_per_100_t": 0.6, "step_mm": 0.05 }`. It's 0.001 to 1, with up to three decimal places. The watcher won't start unless some whole number of steps is between `min_mm` and `max_mm`.

A **program** is a JSON file whose name ends in `.bend`. `offset_mm` is from the middle of the bed to the middle of the bend, and is negative to the left. A bend may have a `method`, which is `"air"`, `"bottom"`, `"coin"` or `"hem"`, and without one it's `"air"`. A hem is two bends: an ordinary one, and then the `"hem"` stroke that flattens it. The program and each bend may also have a `note`. Any other field gets the program rejected.

    {
      "material": "S235",
      "thickness_mm": 3,
      "bends": [{ "length_mm": 400, "offset_mm": -650, "punch": "gooseneck", "die": "V24" }]
    }

A **crowning file** has each bend's `crowning_mm` and loads, and the `method` that was checked unless that's air. Its `program_sha256` is the hash of the program that was checked, which shows up one that was changed while the watcher was off.

## The formulas
| | |
|-|-|
| Tonnes per metre, air bending | 1.42 × tensile strength in MPa × thickness² ÷ die opening ÷ 9.80665 |
| Tonnes per metre, bottoming or coining | that method's factor × the formula for air bending |
| Tonnes per metre, hemming | the `hem` factor × tensile strength in MPa × thickness ÷ 9.80665, whatever the die |
| Force | tonnes per metre × the bend's length |
| Force on the right | force × (½ + offset ÷ cylinder spacing), and with − on the left |
| Crowning | force × `mm_per_100_t` ÷ 100 |

Each load is rounded up to a hundredth, and tonnes per metre only once, after the factor. Crowning is rounded to three decimal places. If that's outside the machine's range, the bend gets the nearest value in it and a `warning`.

With a `step_mm`, that figure is then rounded to the nearest whole number of steps, counted from zero, and one that's exactly halfway goes up. So with a step of 0.05, 0.374 becomes 0.350 and 0.375 becomes 0.400. Rounding earns no warning, and never leaves the range: with a `max_mm` of 0.8 and a step of 0.3, 0.790 becomes 0.600.

## What's proved
**The check.** These start from the program and the shop file as they were read. Reading the JSON is only tested.
- The loads follow the formulas above, and are rounded up. Even with nothing rounded, no bend that passes is over the rating of its punch, its die or the machine, or over either side's limit.
- A bend passes if and only if all of these hold:
  - The shop has its material, its tools and any factor that its method needs.
  - Its punch and its die are both made for its method.
  - It lies on the bed.
  - It's within all three ratings and both side limits.
- A program passes if and only if the JSON reader finds no mistake in it, and all its bends pass.
- A crowning file has the hash of the program that was checked, and one row for each bend, in order. A row has that bend's loads, and its method unless that's air.
- Each crowning value is in the machine's range, and is the closest that the machine can be set to what the bend needs. It has a warning if and only if that need is outside the range.
- With a step, each value is a whole number of steps, and the higher if two are as close. Unless it has a warning, it's less than a step from what's needed.
- A step never changes whether a bend passes, its loads or its reasons.
- The reasons list each bend that fails, once and in order, and no other. The exception is a file that can't be split into bends, as when it has a mistake outside them, or in more than 100 of them. That gets just one mistake.
- A bend with a mistake gets just one line, for that. Any other that fails gets every reason that's true of it, and no other. Unknown names come first, then a missing factor, an unsuited punch, an unsuited die, and the rest.
- `it would pass as an air bend` comes last, under just the bottomed and coined bends that would.

Splitting a file that has mistakes into its bends is only tested. So is the wording of reasons and warnings, including how their figures are printed.

**The files.** These are about what the watcher does when it checks one program, going by what the system tells it. They rely on two things that are only tested: which names count as programs, and which are too long to have a crowning or reasons file. None of them rules out the old crowning files under [Limits](#limits).
- A check leaves its program with the right crowning file, or in `rejected/` with its reasons. It only stops short if a file call fails, there's no regular file, another process holds the program or its old reasons, or the program may be half written or has changed since it was queued.
- A crowning file is only written for the bytes that were read from its program, and only if they pass against the shop file that was read at the start. A check removes any other crowning file of that program, or at least tries to if a file call fails.
- One check never writes both a crowning file and reasons. It writes neither if the system says that the program is open for writing.
- Nor does it write either unless the program, once it has been read, is the same file with the same size and modification time as at an earlier look. That's compared again just before a move. That the earlier look was a second before is only tested.
- Old reasons beside a program are removed before it's given a crowning file or moved. A check never leaves both beside it, unless the crowning file can't be removed.
- A program is only moved away if it fails, is too large or has too long a name. First its crowning file is removed and its reasons are saved, each synced to the disk, and then it's looked at again and found unchanged.
- It goes to the holding folder first, in one step even on NFS. The check only moves it on to `rejected/` if it's still the version that the reasons are about, isn't known to be open for writing, and has no crowning file at its new name.
- If the program has changed by then, it's kept out of `rejected/`. Putting it back in its own folder is only tested, and so is bringing back one that's stranded.
- The watcher never writes or removes a program, and only moves one to a name that's free. It writes and removes no file but crowning files and reasons.
- Checking one program never costs another its reasons. Those at any other name are only removed or replaced just after no program was found beside them.
- Nothing in `rejected/` is checked. Recognizing that folder as `Rejected`, on a disk that ignores capitals, is only tested.
- When the watcher hears that a program has changed, it queues it. If the program was written to, it also tries to remove its crowning file at once. A program that has to wait stays in the queue.
- A program that's known to be held only gets a turn along with or after all the others that are due. That the watcher doesn't wait for a held file is only tested.
- A program in a folder that's found to be locked isn't checked. The watcher tries to remove its crowning file, unless it has read both and found that the hash matches. Finding the lock and comparing the hash are only tested.
- The mode that's chosen for a new folder gives nobody but its owner a right that they lacked in the folder that it stands for, whichever group it ends up with. Nor does it let them past a closed folder above, if that was found to be more open in `rejected/`. If there's no such folder and the group is kept, it's the same mode, with full access for the owner. Access control lists, the choice of owner, and setting all these on the disk are only tested.

No proof covers what someone else does between the watcher's look at a file and its next step. So a correction that's saved just before the move is taken to the holding folder by mistake, and then moved back. And the watcher can't see that another machine or another user has a program open, so what they write into it after the last look ends up in `rejected/`. That doesn't happen to a save by a rename, as editors make.

## What's checked as it runs
Each number in the shop file and in a program is checked against its range as it's read, and each name against its longest length. So are each tool's `methods`, that a die has any opening that it needs, and that the crowning range has room for a whole number of steps. Arithmetic that overflowed would stop the watcher, and not give a wrong figure.

## What's only tested
As well as what's named above:
- that no `method` or `methods` means air, and no `step_mm` means no step
- noticing a program, a change to it or reasons that arrive later, and that its turn comes
- the timing of the waits, trying again after a failure, and carrying on with no watches
- naming the files, clearing up the holding folder, keeping out of another watcher's folder, and what's logged
- that over a whole run, each program ends up accepted or rejected, and not both

That last one is tested on a simulated disk, with kills, power cuts and a full disk. There a programmer saves at every possible moment, even just before a crash or in the middle of a move on NFS, and programs and reasons are moved at random while the watcher is on or off. test/run.sh tries real files, up to the largest program. test/shared_folder.py tries real leases, locks and permissions, and a busy watcher. No test acts as another user: who can reach a file is worked out from its folders' modes, owners and groups.
