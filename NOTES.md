# Notes

## Open questions about the spec
None.

## Rules that must always hold
1. Every line of stacks that isn't blank or a comment is counted in exactly one group, or stops the
   run. Input that can't be read is never skipped, and input with a zero byte never gives groups or
   a preview.
2. The groups are the ones that a plain, slow version finds, on any number of cores.
3. The frames that stay are in their original order.
4. A stack that the rules would empty keeps its original frames, so unrelated crashes aren't lumped
   together. It's never cut, and is never an overflow. That includes one that `handler` would empty.
5. A frame that the rules retain is never removed, even past a cut, around an overflow or among a
   handler's frames, and folding recursion never makes a function vanish from a stack.
6. A preview shows the merges and splits that running with the new rules would really make, and the
   parts of each add up to its group. None that's left out moves more reports than one of its kind
   that's shown.
7. `retain` beats `ignore` in any order, and `same` holds along a chain of rules.
8. Memory grows with the groups and the examples that are asked for, and a preview's also with the
   distinct pairs of an old and a new group that share a report. More reports of the same groups and
   pairs don't make it grow.
9. An error about a bad line names that line and stays short, however long the line is.
10. Adding or lowering `depth`, with the other rules unchanged, never splits a group.
11. Overflows of one cycle with the same retained frames around it share a group, wherever in the
    cycle they begin or end. No other report joins them, even if its frames match.
12. A stack with no handler frame has the same signature with `handler` rules as without them.
13. Byte-order marks at the start of a line never change an answer.

## Other rules
- Names needn't be unique, and a line that occurs twice is two reports.
- A name with no frames is a report, and so is a line of nothing but commas. All such reports are in
  one group, shown as `(no frames)`.
- One recursion can make several groups, in these ways:
  - Only whole repeats are folded, so `1 2 1 2 1` becomes `1 2 1`, which isn't grouped with `1 2`.
  - Folding can join the first turn to the frames before it. `1`, followed by `2 1 2 3` once,
    becomes `1 2 3`, and followed by it twice or more, `1 2 3 2 1 2 3`.
  - Rarely, that happens to two turns as well. Take `1 2 3 2 1 2 3 1 3 2 3 1 2 1`, then turns of
    `3 2 3 1 3 1 2`, and then `9`. With two turns it becomes `1 2 3 2 1 2 3 1 2 9`, and with three
    or more, `1 2 3 1 2 9`.
  - `retain` stops folding, so a retained function that calls itself makes a group for each number
    of calls. To keep a function and still fold it, leave it out of the `ignore` ranges instead.
- Of two runs that overlap, the one that begins first decides an overflow. A run whose cycle has a
  retained frame is passed over, so a later one may decide.
- A rule that names no function is an error, and so is a backward range.
- Nothing is set twice. A second `cycles`, `depth` or `overflow` rule is an error even if it gives
  the same number. So is an option that's given twice, so a second `--rules` never replaces the
  first.
- In a preview, a group that keeps exactly its reports is neither a merge nor a split, even if its
  signature changes. One group can take part in both a merge and a split.
- Examples are printed without the blanks around them, with a space for each tab, and with U+FFFD
  for each control character or invalid byte. A bad word is shown the same way, and its 40
  characters are the code points that are printed, so `é` and U+FFFD count as one each.
- Lines may end in LF or CR LF, and a CR in the middle of a line is an error, even in a comment or
  a name.
- If some of standard input has been read already, as by the shell's `read`, only the rest counts,
  and its first line is line 1.
- A file of stacks is read more than once, so it mustn't be rewritten during a run. It may be added
  to, and what's added after it's opened is left out. Only a change that's seen stops the run, with
  exit code 2: a part that's needed has gone, or a report that's read again no longer has the
  signature that it was counted with. A change to any other report isn't noticed.
