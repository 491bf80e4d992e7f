# Notes

## Rules that must always hold
### The check
1. No bend passes over the rating of its punch, its die or the machine, or over either side's limit, by the exact formula of its method.
2. No bend passes by a method that its punch or its die isn't made for, or that needs a factor the shop hasn't given.
3. A program with a mistake never passes, and a mistake in one bend doesn't hide another bend's overload.

### Crowning
4. Every crowning value is within the machine's adjustment range, and is a whole number of steps if there's a step.
5. A step never changes which programs pass, their loads, or a rejected program's reasons.

### A program's files
6. Each program ends up either accepted with crowning values or rejected with reasons. Once one outside `rejected/` is settled, it never has both beside it, however it got there.
7. A rejected program's reasons list every violated bend, and are written before the program is moved at all. The watcher never takes them from a program in `rejected/`, or leaves one there with another version's.
8. The watcher never loses or overwrites a program, or leaves one out of sight for good, even on NFS or if the power fails.

### Sharing the folder
9. A program that another process has a lease on never delays another.
10. However busy the watcher is, a program that keeps changing is left where it is until it has rested for a second.
11. No folder that the watcher makes lets anyone read a program who couldn't before. Keeping a program private wins over copying a mode.

## Other rules
### What counts as a program
- `.bend` may be in capitals. Other files, and anything with a name or a folder that starts with a dot, are ignored.
- A link or a pipe isn't a program. It's logged and left.
- A program over 16 MiB is rejected, and so is one whose name is too long to add `.crowning.json` to.

### Reading the files
- Millimetres have up to three decimal places, and tonnes two. Lengths and openings are 1 mm to 100 m, thickness is at most 200 mm, and tensile strength is a whole number up to 10,000 MPa.
- A number in quotes, such as `"length_mm": "2500"`, is read as that number, in a program and in the shop file. The exception is `tensile_mpa`, which can't be in quotes.
- Names of materials and tools have to match the shop file exactly. One over 200 bytes is a mistake, in either file.
- The watcher won't start on a factor or a `step_mm` that breaks README.md's rules, an unknown factor, a die that lacks an opening it needs, or a `methods` that's empty, repeats one or has an unknown one. The message names the field. An optional field of the shop file can't be `null`.
- A mistake in a bend is a field that's missing, unknown, repeated, of the wrong type or out of range, or a bend that isn't an object. So is any `method` but the four names, even `null` or one in capitals.

### Checking a bend
- The two bends of a hem are each checked by themselves, so a `"hem"` stroke needs no bend before it.
- A centred bend has to be within the side limits too.
- A bend's loads are checked whenever they can be worked out, even with an unsuited tool. They need the material, any factor and, except for a hem, the die's opening.
- A step doesn't change which bends get a warning, or the figure in it.

### The reasons
- A bend's lines come in this order: unknown names, a missing factor, a punch and then a die that isn't made for its method, the end of the bed, the ratings, and the side limits. An unknown tool gets only the line that says it's unknown.
- A bottomed or coined bend that fails, but would pass with only its method changed to air, ends with the line `it would pass as an air bend`. It's still rejected, and no other bend gets that line.
- A bend with a mistake counts as failed, and is listed under its own `Bend N:`, counted from 1, with no loads and one line, for its first mistake. The first is the first as it's written, and a missing field comes last.
- A file that isn't valid JSON, has no bends or has a mistake outside its bends is rejected for that alone, even if a bend has one too. One with mistakes in more than 100 bends is rejected for the first of them alone.
- An unknown field is quoted like any other name. If it's over 200 bytes, the reasons say that in place of the name.

### When a program is checked
- It's checked once it has gone a second without changing, and nobody has it open for writing.
- If the system can't tell whether a file is open, as when it's another user's or on a network share, one that isn't valid JSON is given 30 seconds from when its last change was seen, before it's rejected.
- A leased program stays where it is, with no crowning file. It's logged at its first turn, and tried again each second, after any others that are due. A failing program waits in the same way while the old reasons that it would replace in `rejected/` are leased.
- A program that can't be read, moved, given its file or rid of its old reasons stays where it is with no crowning file, and is logged and tried again each minute. If its crowning file can't be removed either, that stays until it can be. A program can't be moved while a file in `rejected/` has the name of its folder.
- The folder is listed once a minute, which finds anything that the system didn't report. Reasons that came that way stay until then.
- Any failure of the watch is treated like running out of watches, and is logged once a minute at most.

### The files beside a program
- A crowning file is removed as soon as its program is seen to be written to, and shortly after its program is removed. One that's edited or deleted by hand is written again.
- A reasons file has a program's exact name plus `.reasons.txt`. Outside `rejected/`, it's removed before its program gets a crowning file or is rejected again, and also if it turns up beside an accepted one. One with no program beside it is left alone, until a program of that name arrives.
- A link or an empty folder with a reasons file's name is removed like one. A folder with something in it counts as reasons that can't be removed.

### The rejected folder
- Nothing in `rejected/` is checked, and what someone copies there is left alone. It has to be a real folder on the same disk.
- On a disk that ignores capitals, a top folder named `Rejected` is that same folder. On any other disk, it's an ordinary one.
- Each drop counts as a program of its own. So an earlier copy stays in `rejected/` with its reasons, until someone removes it, even if a later one of that name is accepted.
- A second rejected `a.bend` becomes `a.2.bend`, and so on. A name is also passed over if someone has left a crowning file for it there. The part of a name before `.bend` is cut to 225 bytes.
- A program that's moved back to its old place and passes loses the reasons that it left in `rejected/`. One that's moved back to another folder or name leaves them behind.

### The holding folder
- `.crownwatch-holding` is at the top of the drop folder, so the watcher has to be able to write there. Only the watcher can enter it, and it's removed within a minute or so.
- A program that's stranded there is put back and checked afresh: at the start, after any check that fails, and once a minute. Its own folder is made again if it has gone, with the permissions that it had. If a file or a link has that folder's name, it comes back at the top.
- A correction that's saved just as its program is moved is moved back. Any program that comes back and finds its name taken becomes `a.2.bend`.
- A power cut in the middle of a move, or on NFS a kill, may leave a second copy of the program. That's checked like any other, and so becomes `a.2.bend`.

### Permissions
- A folder that the watcher makes in `rejected/` also gets the access control list of the one that it stands for, and `rejected/` itself stands for the drop folder. It only gets the same owner if the watcher may give that and still write there. Otherwise the watcher owns it, with full access.
- If the watcher can't give the group, the new folder's group and everyone else get only the rights that both had, so 2775 becomes 755 and 770 becomes 700. If it had an access control list, it becomes 700.
- A new folder gets less if an older one above it in `rejected/` is more open than the one that it stands for. So if `private` is 700, `private/job` is 755 and an older `rejected/private` is 755, then `rejected/private/job` gets 700. Such a folder admits nobody but its owner and its group, and each only if the closed folder above had the same one and let it in.
- For rule 11, a folder's owner counts as able to read it, since they may change its mode.

### Locks
- Only one watcher can use a folder at a time. It takes a `flock` on it. Watchers on different computers can't see each other.
- While a subfolder is locked, by its own watcher or any other process, the programs there are left alone, and logged each minute. A crowning file there is removed unless its `program_sha256` is found to be its program's. So it also goes if the program is missing, or either file is leased or can't be read.
