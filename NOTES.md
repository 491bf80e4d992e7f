# Notes

## Open questions
SPEC.md is silent on these. Each has the answer that the program uses until the owner gives another.

1. **Which file format do the programmers' tools write?** For now a program is a JSON file named `*.bend`. JSON was chosen because half of a file can never be mistaken for a shorter program.
2. **Is every bend an air bend?** The force is taken as 1.42 × tensile strength × thickness² ÷ die opening. Bottoming and coining take several times that, and a program has no way to ask for them.
3. **Does the machine's maker state its off-centre limit as a force on each side?** That's assumed, with a bend's force shared between the two cylinders by the lever rule.
4. **How does this machine's crowning follow from the load?** It's taken as proportional to the bend's whole force, by a factor in the shop file, wherever the bend is on the bed. The factor needs to be set from test bends.
5. **Should a bend that needs more or less crowning than the machine has be rejected?** It overloads nothing, so it passes. It gets the nearest value in the range, with a warning.

## Rules that must always hold
1. No bend passes with more tonnage per metre than its punch, its die or the machine is rated for.
2. No bend passes that puts more on either side of the machine than that side's limit.
3. Each program ends up either accepted with crowning values or rejected with reasons, never both.
4. Every crowning value is within the machine's adjustment range.
5. A rejected program's reasons list every violated bend, and are written before the program is moved.
6. The watcher never loses or overwrites a program, even if the power fails.
