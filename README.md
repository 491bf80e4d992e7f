# Tonnage and Crowning Watcher

An overloaded press brake can crack a die or bend its ram. This Linux program watches the folder where a shop's programmers drop their bend programs, and checks each one as it arrives. It compares every bend's tonnage per metre with the ratings of the punch, the die and the machine, and its force on each side with that side's limit.

- A program that passes, `job/a.bend`, gets its crowning values in `job/a.bend.crowning.json`. They say how far to raise the middle of the bed for each bend.
- One that fails is moved to `rejected/job/a.bend`, where `a.bend.reasons.txt` says what's wrong.

**Run a program only if it has a crowning file.** Check the formulas below, and the shop file's factors, against your machine's manual before you rely on them. NOTES.md has the detailed rules.

## Running it
The watcher needs a shop file, which describes your machine and tooling, and a folder to watch. These commands build it, and drop in one program that passes and one that doesn't:

    stet release -o out/crownwatch
    mkdir drop
    out/crownwatch --shop example/shop.json drop &
    cp example/bracket.bend example/chute.bend drop/
    sleep 3
    cat drop/bracket.bend.crowning.json drop/rejected/chute.bend.reasons.txt
    kill $!

After the watcher's log, they print the bracket's crowning file:

    {
      "program_sha256": "2867efee0a90948a1ba108f8157d19cefe7436ef3ed5ac31be816961d3e97f53",
      "bends": [
        {
          "bend": 1,
          "crowning_mm": 0.367,
          "t_per_m": 24.44,
          "left_t": 30.55,
          "right_t": 30.55
        },
        {
          "bend": 2,
          "crowning_mm": 0.059,
          "t_per_m": 24.44,
          "left_t": 7.34,
          "right_t": 2.45
        }
      ]
    }

Then they print the chute's reasons:

    Rejected: 2 of 3 bends failed.

    Bend 1:
      it takes 135.15 t/m, and punch "gooseneck" is rated for 40.00 t/m
      it takes 135.15 t/m, and die "V12" is rated for 60.00 t/m
      it takes 135.15 t/m, and the machine is rated for 120.00 t/m

    Bend 3:
      it puts 76.43 t on the right side, whose limit is 75.00 t

The watcher logs to standard error, and runs until it gets a signal. It exits with 2 if it can't start. It exits with 1 if it can't watch the folder at the start, or if the folder is removed or replaced. If the system runs out of watches later, it lists the folder every 2 seconds until there are some again.

To resubmit a rejected program, move it back or drop a corrected one. New folders in `rejected/` get the mode and group of those they stand for, unless that would expose a private program. If the watcher isn't root, put it in the programmers' groups, or they may not be able to move their programs back.

To archive `rejected/`, move it out of the drop folder. Under another name inside it, its programs would be checked and rejected again. Don't remove the hidden folder `.crownwatch-holding`, which programs pass through on their way to `rejected/`. The watcher brings back any that a crash leaves there.

## The files
The **shop file** has the machine, and the materials, punches and dies by name. See [example/shop.json](example/shop.json), whose numbers are made up. Tonnes are metric, and `cylinder_spacing_mm` is from centre to centre. Every field is required, apart from these:
- `factors` has a number for any of `bottom`, `coin` and `hem`, with up to two decimal places. The first two are 1 to 20, and `hem` is 0.1 to 5. None has a default, so a bend fails if its method's factor is missing.
- A punch's or a die's `methods` lists those that it's made for, and a bend by any other fails. Without one, it's made for air bending alone.
- A die that's made for hemming alone may leave out `opening_mm`.
- The machine's `crowning` may have a `step_mm`, which is one click of its dial, as in `"crowning": { "min_mm": 0, "max_mm": 0.8, "mm_per_100_t": 0.6, "step_mm": 0.05 }`. It's 0.001 to 1, with up to three decimal places. The watcher won't start unless some whole number of steps is between `min_mm` and `max_mm`.

A **program** is a JSON file whose name ends in `.bend`. `offset_mm` is from the middle of the bed to the middle of the bend, and is negative to the left. A bend may have a `method`, which is `"air"`, `"bottom"`, `"coin"` or `"hem"`, and without one it's `"air"`. A hem is two bends: an ordinary one, and then the `"hem"` stroke that flattens it. The program and each bend may also have a `note`. Any other field gets the program rejected.

    {
      "material": "S235",
      "thickness_mm": 3,
      "bends": [{ "length_mm": 400, "offset_mm": -650, "punch": "gooseneck", "die": "V24" }]
    }

A **crowning file** has each bend's `crowning_mm` and loads, and the `method` that was checked unless that's air. Its `program_sha256` is the hash of the program that was checked.

## The formulas
| | |
|-|-|
| Tonnes per metre, air bending | 1.42 × tensile strength in MPa × thickness² ÷ die opening ÷ 9.80665 |
| Tonnes per metre, bottoming or coining | that method's factor × the formula for air bending |
| Tonnes per metre, hemming | the `hem` factor × tensile strength in MPa × thickness ÷ 9.80665, whatever the die |
| Force | tonnes per metre × the bend's length |
| Force on the right | force × (½ + offset ÷ cylinder spacing), and with − on the left |
| Crowning | force × `mm_per_100_t` ÷ 100 |

The shop file's `mm_per_100_t` has to be set from test bends. Each load is rounded up to a hundredth, and tonnes per metre only once, after the factor. Crowning is rounded to three decimal places. If that's outside the machine's range, the bend gets the nearest value in it and a `warning`.

With a `step_mm`, that figure is then rounded to the nearest whole number of steps, counted from zero, and one that's exactly halfway goes up. So with a step of 0.05, 0.374 becomes 0.350 and 0.375 becomes 0.400. Rounding earns no warning, and never leaves the range: with a `max_mm` of 0.8 and a step of 0.3, 0.790 becomes 0.600.

## Limits
**The watcher can only check the method that a program states.** A bend that's coined at the machine, but written as an air bend or with no method, is checked for a fraction of its real load. So `it would pass as an air bend` is a reason to change how the part is bent, and not just the word in its program.

**A changed program may still have its old crowning file,** and the press brake can't check `program_sha256` to find out. That's so:
- while the watcher is off
- until the program's turn comes, after a start or a flood of changes
- for a minute or so, if another machine changed it on a network share, or it was changed through another hard link
- for a few seconds, while the system has run out of watches
- after a write through a memory map, which the system doesn't report
- for as long as its folder is read-only to the watcher, or can't be listed by it
- for good, in a folder that isn't watched: one that's a link, or whose name starts with a dot

To check by hand, run `sha256sum job/a.bend`, or on Windows `certutil -hashfile job\a.bend SHA256`. Only run the program if that prints the `program_sha256` in `job/a.bend.crowning.json`.

**A copy that closes its file and pauses for over a second may be split.** What has arrived is then rejected as broken, and the rest becomes a second program. Keep the file open, or write it under a name that doesn't end in `.bend` and then rename it.

**A folder that's in `rejected/` already keeps its permissions,** even if the one that it stands for is more private. If an earlier version of the watcher made it, or you've changed who may use a folder, set its permissions by hand or archive `rejected/`. And a stranded program comes back at the top of the drop folder, however private its own was, if a file has taken that folder's name.

**One watcher's folder must never be inside another's.** While the inner watcher is stopped, the outer one would check its programs, even the rejected ones, against the wrong shop file. If you have several machines, give each its own watcher, and put their folders side by side.

**A changed shop file takes a restart.** Until then, programs pass against the old ratings, and get values in the old step. Each start checks every program outside `rejected/` again, and brings its crowning file up to date.

## What's proved
The compiler proves these for every program and shop file, once they've been read:
- **No overload passes.** Even by the exact formulas, with nothing rounded, a bend that passes is within all three ratings and both side limits.
- **Nothing is rejected without cause.** A bend passes exactly when the shop has all that it needs, its tools suit its method, it lies on the bed and its rounded loads are within the limits. Unless its file or its name is too long, a program passes exactly when the reader finds no mistake in it and all its bends pass.
- **The crowning file is right.** It has the program's hash and each bend's loads. Each value is the closest that the machine can be set to, with a warning exactly when the need is out of range. A step never changes which bends pass, or why.
- **The reasons are complete.** They list just the bends that fail, each with its mistake or with every reason that's true of it. A file that can't be split into bends gets one mistake instead.

These are proved of each single check, going by what the system tells the watcher:
- **A program gets the right file.** Unless it isn't a regular file, it has to wait or a file call fails, it's left with its own crowning file, or in `rejected/` with its own reasons. Old reasons beside it are removed first, and one check never writes both kinds.
- **The reasons come before the move.** They're saved to the disk before the program is moved at all, and it only enters `rejected/` if it's still the version that they're about.
- **Nothing is destroyed.** The watcher never writes or removes a program, and only moves one to a name that's free. Checking one program never removes another's reasons.
- **A program that's seen to be changing is left where it is.** It gets no new file if it's known to be open for writing, or has changed since an earlier look at it.

It's also proved that the mode chosen for a new folder gives nobody but its owner a right that they lacked in the folder that it stands for.

No proof rules out the old crowning files under [Limits](#limits), or covers what someone does between the watcher's look at a file and its next step. The watcher can't see that another machine or user has a program open, so what they write into it after the last look ends up in `rejected/`. That doesn't happen to a save by a rename, as editors make.

## What's only tested
The claims in src/ prove some finer points too, but these are only tested:
- reading the JSON, splitting a file with mistakes into its bends, and the wording of reasons, warnings and the log
- which names count as programs, and which are too long
- noticing that a program has changed, and the timing of waits and retries
- putting back a program that was corrected or stranded in the middle of a move
- finding locks and leases, and carrying on with no watches
- a new folder's owner and access control list, and setting its permissions on the disk
- that over a whole run, each program ends up accepted or rejected, and not both

The ranges of numbers and the lengths of names are checked as each file is read. Arithmetic that overflowed would stop the watcher, and not give a wrong figure.

The tests in src/ run on a simulated disk, with kills, power cuts, a full disk and programmers who save at every possible moment. The scripts in test/ try the built watcher with real files, leases, locks and permissions, up to the largest program. No test acts as another user. To run everything, use `stet prove` and then `stet test --scripts`.
