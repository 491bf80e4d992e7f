# Notes

## Open questions
1. Should a new folder in `rejected/` get the mode of the one that it stands for, even if that breaks rule 19? It would where `private` is 700, `private/job` is 755, and an older `rejected/private` of 755 has to be left alone. For now rule 19 wins, and `rejected/private/job` gets 700. Such a folder admits nobody but its owner and its group, and each only if the closed folder above had the same one and let it in.

## Rules that must always hold
1. No bend passes with more tonnage per metre than its punch, its die or the machine is rated for.
2. No bend passes that puts more on either side of the machine than that side's limit.
3. Each program ends up either accepted with crowning values or rejected with reasons, never both.
4. Every crowning value is within the machine's adjustment range.
5. A rejected program's reasons list every violated bend, and are written before the program is moved at all.
6. The watcher never loses or overwrites a program, or leaves one out of sight for good, even on NFS or if the power fails.
7. Once a program outside `rejected/` is settled, it never has both crowning values and reasons beside it, however it got there.
8. A program in `rejected/` never loses its reasons to the watcher.
9. The watcher never leaves a program in `rejected/` with another version's reasons.
10. A program with a mistake never passes, and a mistake in one bend doesn't hide another bend's overload.
11. No bend passes by a method that its punch or its die isn't made for, or that needs a factor the shop hasn't given.
12. Whatever its method, no bend passes over a rating or a side limit by that method's exact formula.
13. With a shop file that has no `factors` or `methods`, a program with no `method` passes or fails as an air bend, and its crowning file names no method.
14. With a step, every crowning value is a whole number of steps.
15. A step never changes which programs pass, their loads, or a rejected program's reasons.
16. Without a step, crowning values are given to the nearest 0.001 mm.
17. A held program never holds up another.
18. However busy the watcher is, a program that keeps changing is left where it is until it has rested for a second.
19. No folder that the watcher makes lets anyone read a program who couldn't before.

## Other rules
- A program is a JSON file named `*.bend`.
- A bend is checked by the `method` that it states, and as an air bend if it states none. Any value but the four names, even `null` or one in capitals, is a mistake in that bend.
- The two bends of a hem are each checked by themselves, so a `"hem"` stroke needs no bend before it.
- A bend's lines come in this order: unknown names, a missing factor, a punch and then a die that isn't made for its method, the end of the bed, the ratings, and the side limits. An unknown tool gets only the line that says it's unknown.
- A bend's loads are checked whenever they can be worked out, even with an unsuited tool. They need the material, any factor and, except for a hem, the die's opening.
- A bottomed or coined bend that fails, but would pass with only its method changed to air, ends with the line `it would pass as an air bend`. It's still rejected, and no other bend gets that line.
- The watcher won't start on a factor that's unknown or out of range, a die that lacks an opening it needs, or a `methods` that's empty, repeats one or has an unknown one. The message names the field. An optional field of the shop file may be left out, but can't be `null`.
- The off-centre limit is a force on each side, with a bend's force shared between the two cylinders by the lever rule.
- Crowning is proportional to the bend's whole force, wherever the bend is on the bed. The factor is in the shop file, and needs to be set from test bends.
- A bend that needs more or less crowning than the machine has still passes. It gets the nearest value in the range, with a warning. A step doesn't change which bends get a warning, or the figure in it.
- With a `step_mm`, the figure to three places is rounded to the nearest whole number of steps from zero that's in the range, whatever the method. One that's exactly halfway goes up. The ends of the range needn't be whole steps, and stopping short of one earns no warning.
- The watcher won't start on a `step_mm` that's outside 0.001 to 1 or has more than three decimal places, or if no whole number of steps is in the range. The message names the field.
- Each drop counts as a program of its own. So an earlier copy stays in `rejected/` with its reasons, until someone removes it, even if a later one of that name is accepted.
- `.bend` may be in capitals. Other files, and anything with a name or a folder that starts with a dot, are ignored.
- A link or a pipe isn't a program. It's logged and left, and links to folders aren't followed.
- A program is checked once it has gone a second without changing, and nobody has it open for writing.
- A program that another process holds a lease on stays where it is, with no crowning file. It's logged at its first turn, and tried again each second, after any others that are due. A failing program waits in the same way while the old reasons that it would replace in `rejected/` are held.
- If the system can't tell whether a file is open, as when it's another user's or on a network share, one that isn't valid JSON is given 30 seconds from when its last change was seen, before it's rejected.
- A crowning file is removed as soon as its program is seen to be written to, and shortly after its program is removed. One that's edited or deleted by hand is written again.
- The folder is also listed once a minute, which finds what other machines write to a network share, and anything else that the system didn't report. A program that was changed that way keeps its old crowning file until it's checked, and reasons that came that way stay until then.
- If the system runs out of watches, or the watch fails in another way, the folder is listed every 2 seconds until it works again. That's logged once a minute at most. Running out at the start exits with 1.
- A reasons file has a program's exact name plus `.reasons.txt`. Outside `rejected/`, it's removed before its program gets a crowning file or is rejected again, and also if it turns up beside an accepted one. One with no program beside it is left alone, until a program of that name arrives.
- A link or an empty folder with a reasons file's name is removed like one. A folder with something in it counts as reasons that can't be removed.
- A program that can't be read, moved, given its file or rid of its old reasons stays where it is with no crowning file, and is logged and tried again each minute. If its crowning file can't be removed either, as in a read-only folder, that stays until it can be. A program can't be moved while a file in `rejected/` has the name of its folder.
- A second rejected `a.bend` becomes `a.2.bend`, and so on. A name is also passed over if someone has left a crowning file for it there.
- A folder that the watcher makes in `rejected/` gets the mode, group and access control list of the one that it stands for, and `rejected/` itself stands for the drop folder. It gets the same owner if the watcher may give that and still write there. Otherwise the watcher owns it, with full access. Folders that exist already are left alone.
- If the watcher can't give the group, the new folder's group and everyone else get only the rights that both had, so 2775 becomes 755 and 770 becomes 700. If it had an access control list, it becomes 700. For rule 19, a folder's owner counts as able to read it, since they may change its mode.
- A program goes to `rejected/` by way of the hidden folder `.crownwatch-holding`, at the top of the drop folder. So the watcher has to be able to write there. Only the watcher can enter that folder, which is removed within a minute or so.
- A program that's stranded in that folder is put back and checked afresh: at the start, after any check that fails, and once a minute. Its own folder is made again if it has gone, with the permissions that it had. If a file or a link has that folder's name, it comes back at the top.
- A power cut in the middle of a move, or on NFS a kill, may leave a second copy of the program. That's checked like any other, and so becomes `a.2.bend`.
- A correction that's saved just as its program is moved is moved back. Any program that comes back and finds its name taken becomes `a.2.bend`.
- Nothing in `rejected/` is checked, and what someone copies there is left alone. It has to be a real folder on the same disk.
- A program that's moved back to its old place and passes loses the reasons that it left in `rejected/`. One that's moved back to another folder or name leaves them behind.
- On a disk that ignores capitals, a top folder named `Rejected` is that same folder. On any other disk, it's an ordinary one.
- A centred bend is held to the side limits too.
- Names of materials and tools have to match the shop file exactly. One over 200 bytes is a mistake, in either file.
- A bend with a mistake counts as failed, and the other bends are checked as usual. It's listed under its own `Bend N:`, counted from 1, with no loads and one line, for its first mistake. A mistake is a field that's missing, unknown, repeated, of the wrong type or out of range, or a bend that isn't an object. The first is the first as it's written, and a missing field comes last.
- A file that isn't valid JSON, has no bends or has a mistake outside its bends is rejected for that alone, even if a bend has one too. One with mistakes in more than 100 bends is rejected for the first of them alone.
- An unknown field is quoted like any other name. If it's over 200 bytes, the reasons say that in place of the name.
- Millimetres have up to three decimal places, and tonnes two. Lengths and openings are 1 mm to 100 m, thickness is at most 200 mm, and tensile strength is a whole number up to 10,000 MPa.
- A number in quotes, such as `"length_mm": "2500"`, is read as that number, in a program and in the shop file. The exception is `tensile_mpa`, which can't be in quotes.
- A program over 16 MiB is rejected, and so is one whose name is too long to add `.crowning.json` to. In `rejected/`, the part of a name before `.bend` is cut to 225 bytes.
- Only one watcher can use a folder at a time. It holds a `flock` on it. Watchers on different computers can't see each other.
- While a subfolder is locked, by its own watcher or any other process, the programs there are left alone, and logged each minute. A crowning file there is removed unless its `program_sha256` is found to be its program's. So it also goes if the program is missing, or either file is held or can't be read.
