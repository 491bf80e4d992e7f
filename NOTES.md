# Notes

## Open questions
Each says what the program does until the owner decides otherwise.

1. **Is the drop folder on NFS, as the watcher sees it?** There, a move takes two calls, and a correction that's saved between them is lost, which breaks rule 6. On any disk, one that's saved just before the move stays in `rejected/`, with the earlier version's reasons, if the power or the disk fails before it's moved back. To close both, programs would be moved by way of a holding folder, which each start would have to clear up. Running the watcher on the file server avoids the first.
2. **Can the press brake check `program_sha256` before it runs a program?** A changed program keeps its old crowning file while the watcher is off, until its turn after a start or a flood of changes, for a minute or so if another machine changed it, and for as long as its folder is read-only to the watcher. Nothing but that check can cover all of those.
3. **Will one watcher's folder ever be inside another's?** While the inner one is stopped, the outer one checks its programs, even the rejected ones, against its own shop file. It could instead pass over every folder that has a `rejected/`, but then any job with a subfolder of that name would go unchecked. For now, give each machine a folder beside the others.
4. **Should a change to the shop file take effect without a restart?** Until the restart, programs still pass against a rating that has been lowered. The watcher could read the file again each minute.
5. **Should a program with a mistake in it also have its other bends checked?** It's rejected for its first mistake alone, such as a length of 0 or a thickness of 1.5875 mm, so its overloaded bends aren't listed until that's corrected.

## Rules that must always hold
1. No bend passes with more tonnage per metre than its punch, its die or the machine is rated for.
2. No bend passes that puts more on either side of the machine than that side's limit.
3. Each program ends up either accepted with crowning values or rejected with reasons, never both.
4. Every crowning value is within the machine's adjustment range.
5. A rejected program's reasons list every violated bend, and are written before the program is moved.
6. The watcher never loses or overwrites a program, even if the power fails.
7. Once a program is settled, it never has both crowning values and reasons beside it, however it got there.
8. A program in `rejected/` never loses its reasons to the watcher.

## Other rules
- A program is a JSON file named `*.bend`.
- Every bend is an air bend, whose force is 1.42 × tensile strength × thickness² ÷ die opening. Bottoming and coining take several times that, and a program has no way to ask for them.
- The off-centre limit is a force on each side, with a bend's force shared between the two cylinders by the lever rule.
- Crowning is proportional to the bend's whole force, wherever the bend is on the bed. The factor is in the shop file, and needs to be set from test bends.
- A bend that needs more or less crowning than the machine has still passes. It gets the nearest value in the range, with a warning.
- Each drop counts as a program of its own. So an earlier copy stays in `rejected/` with its reasons, until someone removes it, even if a later one of that name is accepted.
- `.bend` may be in capitals. Other files, and anything with a name or a folder that starts with a dot, are ignored.
- A link or a pipe isn't a program. It's logged and left, and links to folders aren't followed.
- A program is checked once it has gone a second without changing, and nobody has it open for writing.
- If the system can't tell whether a file is open, as when it's another user's or on a network share, one that isn't valid JSON is given 30 to 60 seconds from its last change before it's rejected.
- A crowning file is removed as soon as its program is seen to be written to, and shortly after its program is removed. One that's edited or deleted by hand is written again.
- The folder is also listed once a minute, which finds what other machines write to a network share, and anything else that the system didn't report. A program that was changed that way keeps its old crowning file until it's checked, and reasons that came that way stay until then.
- A reasons file has a program's exact name plus `.reasons.txt`. Outside `rejected/`, it's removed before its program gets a crowning file or is rejected again, and also if it turns up beside an accepted one. One with no program beside it is left alone, until a program of that name arrives.
- A link or an empty folder with a reasons file's name is removed like one. A folder with something in it counts as reasons that can't be removed.
- A program that can't be read, moved, given its file or rid of its old reasons stays where it is with no crowning file, and is logged and tried again each minute. If its crowning file can't be removed either, as in a read-only folder, that stays until it can be. A program can't be moved while a file in `rejected/` has the name of its folder.
- A second rejected `a.bend` becomes `a.2.bend`, and so on. A name is also passed over if someone has left a crowning file for it there. A power cut in the middle of a move may leave such a second copy.
- A correction that's saved just as its program is moved is moved back. If another has taken its name by then, it comes back as `a.2.bend`.
- Nothing in `rejected/` is checked. It has to be a real folder on the same disk. A program that's moved back and passes loses the reasons that it left there.
- On a disk that ignores capitals, a top folder named `Rejected` is that same folder. On any other disk, it's an ordinary one.
- A centred bend is held to the side limits too.
- Names of materials and tools have to match the shop file exactly. One over 200 bytes is a mistake, in either file.
- A program with no bends, or with a missing field or a number that's out of range, is rejected for that first mistake alone.
- Millimetres have up to three decimal places, and tonnes two. Lengths and openings are 1 mm to 100 m, thickness is at most 200 mm, and tensile strength is a whole number up to 10,000 MPa.
- A program over 16 MiB is rejected, and so is one whose name is too long to add `.crowning.json` to. In `rejected/`, the part of a name before `.bend` is cut to 225 bytes.
- Only one watcher can use a folder at a time. While a subfolder has its own, the one above leaves the programs there alone, and logs them each minute. Watchers on different computers can't see each other.
