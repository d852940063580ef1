# Reviews
Each review describes the program as it was then. These have been dealt with since:
- From the first, bug 1 (the promise about memory was corrected), question 1, and the byte-order
  mark in question 4.
- From the second, questions 1 and 3, and the notes in question 2.
- README.md now gives the higher costs of a wide `retain`, a wide `handler` and a pipe.

## 2027-01-09, after `handler` was added
Two bugs were found, both small. No report was lost or miscounted, and nothing panicked.

### What was tried
- About 12,000 random cases, of up to 150,000 reports, against a model written for this review.
  They mixed all eight rules, in `group` and `preview`, from a file and a pipe, on one, three and
  four cores. Every output was the same.
- Every cycle of up to 8 frames over three functions, after every folded stack of up to 26 frames,
  and after shorter ones over four and five functions. That found bug 2.
- Odd text and options: control bytes, UTF-16, byte-order marks, CRs, huge numbers, leading zeros,
  several bad lines, a pipe fed a byte at a time, and the program's own output as its input.
- Files that were cut short, replaced, added to or overwritten during a run, or reached by a link,
  and a full or closed output.
- 120 million reports, 60 million frames in a line, a million rules, millions of groups and examples
  shown, and runs that just miss `overflow`. None took over 15 seconds.

### Bugs
**1. A preview's memory grows with the reports, though the groups stay the same.**

The input is like the `handler` ticket's: the handler's frames vary, whatever the bug is.

```sh
python3 -c 'import random
for _ in range(16_000_000): print(100 + random.randrange(5000), 7, 10000 + random.randrange(5000))
' > stacks
printf 'depth 1\n' > old; printf 'depth 1\nhandler 7\n' > new
tmp/main preview stacks --rules old --new new
```

There are 5,000 groups under each set of rules, at each size below. So memory should stay about
level, by rule 8 in NOTES.md and "Speed" in README.md. It does for `group`, but not for `preview`:

| Reports | `group`, with the new rules | `preview` |
|-|-|-|
| 1 million | 13 MB | 72 MB |
| 4 million | 13 MB | 231 MB |
| 16 million | 14 MB | 733 MB |

These runs all finished within 2 seconds. With only 200 groups on each side, 4 million reports took
25 MB.

**2. A recursion of two turns can be in another group than one of three or more.**

```sh
top='1 2 3 2 1 2 3 1 3 2 3 1 2 1'; turn='3 2 3 1 3 1 2'
printf '%s\n' "$top $turn $turn 9" "$top $turn $turn $turn 9" | tmp/main group
```

This should be one group. README.md says that a recursion with no retained frame is in one group
however deep it went, from two turns on, and NOTES.md makes an exception only for one turn. The
program prints two: `1 2 3 2 1 2 3 1 2 9` for two turns, and `1 2 3 1 2 9` for three, as for 4 or
50.

README.md's own rule for folding gives those two signatures, so that rule and the promise can't both
stand as they are. It's rare: the search found no case with fewer than 14 frames before the
recursion, and none that differed from three turns on.

### For the owner to decide
Each of these was seen. They look deliberate or follow from the rules, but could hurt.
1. **Retained frames in a handler can use up `depth`, and lump unrelated bugs together,** which is
   what the ticket set out to stop. Under `handler 7`, `retain 950` and `depth 2`, both
   `950 50 950 7 17 42` and `950 51 950 7 60 61` become `950 950`. If the handler itself is
   retained, `50 7` and `60 7` both become `7`. This bears on the open question in NOTES.md.
2. **A file that's overwritten during a run can give a mix of both versions, with exit code 0.**
   20 million lines of `1 2`, all but the first 1,000 overwritten with `3 4`, gave 5,111,808 reports
   of `1 2`. Neither version had that many.
3. **A last line that's cut short counts as a whole report.** `b: 17 4`, with no line end, makes a
   group `17 4` without a warning. A file that's still being added to can end that way.
4. **A header can be counted as a report.** `#updated: 2026` is a crash in function 2026, and
   `#TODO:` one with no frames. `# week: 2` is a report too if a byte-order mark comes before it in
   the middle of the input, as when two files that have one are joined by `cat`.
5. **A colon or a comma can change a number without a warning.** The report `12:30 17 42` has the
   frames `30 17 42`. The rule `ignore 1,000` ignores 1 and 0, and README.md doesn't say that commas
   separate numbers in rules.
6. **One recursion can make several groups.** `1 2 1 2 1` isn't grouped with `1 2 1 2`, nor one turn
   always with two, and a retained function that calls itself makes a group for each depth.
7. **README.md's "up to half longer" doesn't hold for a wide `retain`.** On 3 million reports from
   bench/week.py, under its full rules and `depth 4`, adding `retain 0-2147483647` took a run from
   0.3 s to 0.7 or 0.9 s. It also took the groups from 50,000 to nearly 3 million.

## 2027-01-09, a second look at the same code
No new bug was found. The code hasn't changed, so the two bugs above are still open.

### What was tried
- About 280 random cases against a new model, with function numbers over all 32 bits and up to
  thousands of rules, and four more of 2.4 million reports with every group shown. Each ran in
  `group` and `preview`, from a file and a pipe, with or without AVX-512, and with `STET_CORES` from
  1 to 256. Every output was the same as the model's.
- 600 files with a good or bad line at the edge of a read or a piece, or after a line of megabytes.
  Each line's number was right, from a pipe too.
- Standard input that was closed, non-blocking, a socket or a terminal, a non-blocking output, named
  pipes, odd file names, and huge values of `--top` and `--examples`.
- Evenly spaced function numbers in rules, and chains of 500,000 `same` rules. None took 3 seconds.
- The same 3 million reports twice in a file, and four times in a pipe. Rules without `handler` are
  as fast as before it was added.

### For the owner to decide
Each of these was seen. They follow from the rules, or only cost time or memory, but could hurt.
1. **A block of zero bytes in an export can lose reports, with exit code 0.** If the block begins in
   one name and ends in another, it's read as part of a name. This prints `99,759 reports in 1 group`
   with no warning:

   ```sh
   python3 -c 'for i in range(100_000): print(f"crash-{i}: 17 42")' > stacks
   dd if=/dev/zero of=stacks bs=4096 seek=1 count=1 conv=notrunc
   tmp/main group stacks
   ```

   Of the 460 blocks that were zeroed in turn, 130 went unnoticed. If such a line is an example, it's
   printed whole, so 100 MB of zeros before `crash-9: 17 42` gave 300 MB of output. Should a zero
   byte in a line be an error, as a lone CR is?
2. **A note after a report that has no name can replace its frames.** `17 42 # see bug: 1234` is
   counted as a crash in 1234, and `17 42 # TODO:` as one with no frames. In rules, both would be
   comments. An empty row from a spreadsheet, `,,,`, is counted as a report too.
3. **A preview can hide its largest change.** Merges are ranked by the size of the new group, and not
   by how many reports move. Five groups of 1,000 that each gained one report were shown, and two
   groups of 400 that became one were left as `and 1 more merge`.
4. **A large export with no LF takes three to seven times its size in memory before it's refused.**
   3 million reports (0.9 GB) are grouped in 70 MB. With CRs for line ends they took 2.7 GB, and with
   spaces 6.8 GB. 3 GB of zero bytes took 12 GB. Each error was right, but at the sizes in README.md
   a machine could run out of memory first.
5. **`handler` brings the wrappers back in a stack that has only wrappers after its handler frame.**
   Under `ignore 900-999`, the stacks `50 901 7`, `50 902 7` and `50 7 903` are one group. Adding
   `handler 7` makes them three, since each would be emptied, and so stays exactly as it was.
6. **Three costs are higher than README.md suggests.**
   - A wide `handler` can double the time, and not add a tenth. On 3 million reports from
     bench/week.py (`small`, full rules), `handler 4000000000-4000100000` took 0.3 s to over 0.6 s.
   - With no rules, a pipe took 10 to 13 times a file's memory for 3 million reports, up to 2 GB.
   - A preview that shows all of a million merges took 0.9 GB on 4 cores, and 8 GB with
     `STET_CORES=64`.
