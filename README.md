# Crash Stack Squeezer

One bug can look like hundreds of different crashes, because wrappers and recursion make its call
stacks differ. This command takes those frames out, groups the crashes that are then alike, and
lists the groups from the largest down. You say which frames to take out in a file of rules, and it
can show how new rules would merge or split the groups before you adopt them. It handles millions
of stacks in about a second.

## Grouping crashes
Build the program with `stet build`, which writes it to `tmp/main`. It calls itself `squeeze` in its
messages.

Its input has one *report* on each line, which is the name of a crash and then its stack. A stack is
a list of *frames*, and each frame is the number of a function. **A stack's first frame is where it
crashed,** and its last is the outermost caller.

```console
$ cat examples/stacks.txt
# The crashing frame comes first. 900 to 999 are wrappers, and 1 is main.
crash-1: 17 901 42 902 1
crash-2: 17 42 1
crash-3: 17 42 43 42 43 42 43 1
crash-4: 18 950 42 1
crash-5: 17 903 42 903 42 1
crash-6: 17 42 43 1
crash-7: 60 950 1
crash-8: 60 1
crash-9: 901 902 902
$ cat examples/rules.txt
ignore 900-999  # wrappers
$ tmp/main group examples/stacks.txt --rules examples/rules.txt --top 2
9 reports in 5 groups

#1  3 reports (33.3%): 17 42 1
    line 2: crash-1: 17 901 42 902 1
    line 3: crash-2: 17 42 1
    line 6: crash-5: 17 903 42 903 42 1

#2  2 reports (22.2%): 17 42 43 1
    line 4: crash-3: 17 42 43 42 43 42 43 1
    line 7: crash-6: 17 42 43 1

and 3 more groups with 4 reports
```

What's left of a stack is its *signature*, and the reports with one signature make up a *group*.
Here crash-1 loses the wrappers 901 and 902, which leaves `17 42 1`. So does crash-5, once its
wrappers have gone and its repeat of 42 has been folded.

The largest group comes first, and of two that tie, the one that was seen first. `--top` sets how
many groups are shown, which is 20 by default. Each is shown with its first reports as examples, and
`--examples` sets how many, which is 3 by default. Without `--rules`, no frame is ignored, but
recursion is still folded. With no file of stacks, or with `-`, the program reads standard input.

## Previewing new rules
`preview` groups the same reports under two sets of rules, and shows what would change. The file
after `--new` replaces the old rules, and doesn't add to them.

```console
$ cat examples/new-rules.txt
ignore 900-999  # wrappers
retain 950      # the sandbox's entry point matters
same 42 43      # two copies of one function
$ tmp/main preview examples/stacks.txt --rules examples/rules.txt --new examples/new-rules.txt
9 reports in 5 groups under the old rules, and in 5 under the new
1 merge, 1 split, 2 groups with the same reports as before

Merge into new #1 (5 reports): 17 42 1
  3 from old #1 (3 reports): 17 42 1
    line 2: crash-1: 17 901 42 902 1
  2 from old #2 (2 reports): 17 42 43 1
    line 4: crash-3: 17 42 43 42 43 42 43 1

Split of old #3 (2 reports): 60 1
  1 to new #3 (1 report): 60 950 1
    line 8: crash-7: 60 950 1
  1 to new #4 (1 report): 60 1
    line 9: crash-8: 60 1
```

A merge or a split *moves* the reports that are outside its largest part. A preview lists the
merges, and then the splits, by how many they move, most first. Those that tie are in the order of
their groups' numbers. Here `--top` is 5 by default, and limits the merges, the splits and the parts
of each. `--examples` is 1 by default, for each part.

## Stacks
A report is an optional name and a colon, and then function numbers from 0 to 4,294,967,295, with
spaces, tabs or commas between them. A larger number is an error. Blank lines and comments aren't
reports.

A line is a comment only if, after any leading blanks, it begins with one or more `#` and then a
space, a tab or the end of the line. So leaving a report out takes `#` and a blank, as in
`# 1234: 17 42`. Any other line that begins with `#` is read like the rest: `#1234: 17 42` is a
report, and `#17 42` and `#note` are errors.

A report can't have a note after it. `17 42 # note` is an error, and so is a name that holds one or
more `#` with a space or a tab on each side, as in `17 42 # see bug: 1234`. `bug #12: 17` and
`C# app: 17` are reports. **All else before the first colon is a name,** so `17 42 #see: 1234` is a
crash in 1234, and `12:30 17 42` has the frames `30 17 42`.

Byte-order marks at the very start of any line of stacks or rules are dropped, so files that begin
with one can be joined, if each ends in a line end. Examples are shown without those marks. Anywhere
else, even after a blank, a mark is part of a name, a comment or a bad word.

## Rules
A file of rules has one rule on each line. They may come in any order, and here `#` begins a comment
anywhere.

| Rule | Meaning |
|-|-|
| `ignore 900-999 12` | Remove these frames. |
| `retain 950` | Never remove these, whether they're ignored or part of a cycle. |
| `same 42 43 70-79` | Treat all these as one function, shown by its lowest number. A rule about one is about all. |
| `cycles 4` | Fold cycles of up to 4 frames. The default and the most is 8, and 0 folds none. |
| `depth 4` | Cut each stack after its first 4 counted frames, to group by where it crashed. |
| `through 10-19 25` | Keep these frames, but don't count them for `depth`. |
| `overflow 100` | Group a stack by its cycle alone, if 100 or more frames in a row repeat it. |
| `handler 7 10-19` | A crash handler is entered by these. Drop such a frame and the frames before it. |

To squeeze a stack, its frames are taken from left to right, leaving out the ignored ones. Whenever
the last few repeat the ones just before them, the shortest such repeat is dropped. That's called
*folding*. A stack whose frames are all ignored stays exactly as it was.

### Grouping by where it crashed
`depth N` squeezes the whole stack, and then cuts it after its Nth counted frame. With fewer, it
stays whole. Retained frames past the cut stay, in order, each as often as it occurs. Nothing shows
that a stack was cut, so under `depth 2`, `1 2 3` joins `1 2`.

`through` is for the abort or allocator that unrelated bugs end in. Its functions stay and fold as
usual, but aren't counted. Every other frame is, retained or not. Past the cut, they go unless
they're retained, so under `depth 2` and `through 9`, `1 2 9` becomes `1 2`. `through` doesn't save
a frame from `ignore`, and does nothing without `depth`.

`overflow N` looks at the stack after `ignore` and `same`, and before folding. It's an overflow if,
anywhere in it, N or more frames in a row repeat one cycle. The last turn may be partial. The cycle
can't be longer than `cycles` allows, or have a retained frame. Of several such runs, the first
decides. **A recursion that doesn't repeat exactly isn't found as an overflow,** as when it walks a
tree and its calls vary from level to level. An overflow's signature is:
1. the retained frames before that run;
2. one turn of its shortest cycle, not folded, begun where that gives the lowest list, so `3 1 3 2`
   becomes `1 3 2 3`;
3. the retained frames after that run.

`depth` and `through` don't affect it. It's printed with ` (overflow)` after it, and never shares a
group with a report that isn't an overflow. So this rule may split a group, by how deep its
recursion went.

`depth` takes one number from 1, and `overflow` one from 16, each up to 4,294,967,295. Each may be
given once, as may `cycles`. A stack whose frames are all ignored is never cut, and is never an
overflow.

```console
$ cat examples/deep-stacks.txt
# 5 is abort, 900 to 999 are wrappers, and 1 is main.
crash-1: 5 17 901 42 60 1
crash-2: 5 17 42 61 62 1
crash-3: 5 17 43 60 1
crash-4: 70 71 70 71 70 71 70 71 70 71 70 71 70 71 70 71
crash-5: 30 71 70 902 71 70 71 70 71 70 71 70 71 70 71 70 71 70 71
crash-6: 70 71 70 71 1
$ cat examples/depth-rules.txt
ignore 900-999
through 5
depth 2
overflow 16
$ tmp/main group examples/deep-stacks.txt --rules examples/depth-rules.txt
6 reports in 4 groups

#1  2 reports (33.3%): 5 17 42
    line 2: crash-1: 5 17 901 42 60 1
    line 3: crash-2: 5 17 42 61 62 1

#2  2 reports (33.3%): 70 71 (overflow)
    line 5: crash-4: 70 71 70 71 70 71 70 71 70 71 70 71 70 71 70 71
    line 6: crash-5: 30 71 70 902 71 70 71 70 71 70 71 70 71 70 71 70 71 70 71

#3  1 report (16.7%): 5 17 43
    line 4: crash-3: 5 17 43 60 1

#4  1 report (16.7%): 70 71
    line 7: crash-6: 70 71 70 71 1
```

### Stacks that begin in the crash handler
`handler` drops a stack's last handler frame and all the frames before it, and the rest is squeezed
as usual. So `depth` counts from what's left, and a recursion in the dropped part isn't an overflow.
It may be given many times, and works for functions that are ignored or `through` too. The signature
doesn't show that frames were dropped, and examples are still whole.

**Retained frames are never dropped,** even a handler frame, and they count for `depth` as usual.
`through` stops them from using it up. Under `handler 7`, `retain 950` and `depth 2`, the stack
`950 50 950 7 17 42` becomes `950 950`, and with `through 950` as well, `950 950 17 42`.

A stack that would have nothing left, such as `50 51 7` under `handler 7`, stays exactly as it was,
and is never cut or an overflow. One retained frame is enough to be left, so with `retain 7` as
well, both `50 7` and `60 7` become `7`.

```console
$ cat examples/handler-stacks.txt
# 7 enters the crash handler, 50 is the allocator, and 1 is main.
crash-1: 50 51 7 17 42 1
crash-2: 52 7 50 7 17 42 60 1
crash-3: 17 42 1
crash-4: 50 51 1
$ cat examples/handler-rules.txt
handler 7
depth 2
$ tmp/main group examples/handler-stacks.txt --rules examples/handler-rules.txt
4 reports in 2 groups

#1  3 reports (75.0%): 17 42
    line 2: crash-1: 50 51 7 17 42 1
    line 3: crash-2: 52 7 50 7 17 42 60 1
    line 4: crash-3: 17 42 1

#2  1 report (25.0%): 50 51
    line 5: crash-4: 50 51 1
```

## Errors
The program exits with 0 if all went well, and otherwise with one of these codes.

| Code | What went wrong |
|-|-|
| 1 | A line of stacks or rules is bad. The error names that line, and no groups are printed. |
| 2 | An option is wrong, or a file can't be read or has changed during the run. |
| 3 | The output couldn't be written. |
| 101 | One of the program's checks on itself failed. |
| 141 | The output's reader went away, as `head` does. There's no message. |

A zero byte is a sign of a damaged file, so a line of stacks or rules that has one is bad, even if
it's in a name or a comment. The error says `zero byte`, whatever else is wrong with that line.

An error quotes at most the first 40 characters of a bad word, with `...` after them if there are
more. Examples and signatures are never shortened.

## Limits to know of
- Commas separate numbers in rules, as they do in stacks, so `ignore 1,000` ignores 1 and 0.
- A last line with no line end is a whole report, even if it was cut short. If `17 42` was cut to
  `17 4`, it's counted as `17 4` with no warning.
- A line is held in memory whole, so a huge export with no LF takes several times its size in
  memory.
- One recursion can still make several groups. NOTES.md says when, and has the other finer points.

## Speed
Lines are read 64 bytes at a time, and frames are handled sixteen at a time: ignored ones go by mask
compaction, and cycles are found by vector comparisons. All the cores share the work.

Memory grows with the groups and their examples. **A preview's also grows with the distinct pairs of
an old and a new group that share a report,** since it counts each pair exactly. With 5,000 groups on
each side, a million pairs take about 70 MB, and 12 million about 740 MB. More reports of the same
pairs don't make it grow: those million, 16 or 256 times over, take about 90 MB, with the huge pages
that are used for a large file. bench/pairs.py measures that.

These times are for four cores of an AMD EPYC with AVX-512, and a file that's in the page cache. With
AVX2 alone they're about a third longer. bench/week.py writes the inputs, and bench/compare.py times
a program on them.

| Input | Numbers below 400,000 | Numbers over all 32 bits |
|-|-|-|
| 15 million reports (4.7 and 6.9 GB), with rules | 0.80 s, 270 MB | 0.86 s, 280 MB |
| A preview of 30 more wrappers | 1.0 s, 330 MB | 1.1 s, 340 MB |
| 3 million reports that nearly all differ, with no rules | 0.17 s, 160 MB | 0.18 s, 160 MB |
| A preview of those, from no rules to the full ones | 0.32 s, 240 MB | 0.33 s, 230 MB |

`depth` and `overflow` change these times little. With `through` and `retain` as well, a run takes
about a fifth longer, and up to three times as long if `retain` covers most functions and so makes
far more groups. A preview that changes `cycles`, `depth` or `overflow` squeezes every stack twice.
`handler` adds about a tenth, and up to a half if most functions are retained. A wide range of
handlers can double the time.

A file is better than a pipe. The program goes back to a file for the examples that it shows, and
for the signatures of groups that hardly ever get a second report. From a pipe it has to keep them
all, which can take over ten times the memory. Signatures are always compared in full, and never by
their hashes alone.

## What's proved, and what's only tested
In short:
- **It's proved that every stack gets the signature that the rules call for.** Retained frames
  always stay, frames keep their order, and a stack that the rules would empty keeps its frames.
- **It's proved that no report is lost or counted twice within each main step of the work.** That
  the steps fit together isn't proved, so every run checks that its groups add up to the reports
  that it read.
- **It's proved that input with a zero byte is never accepted.**
- **Reading the text of rules, ranking, examples and printing are only tested,** and so is which
  groups a preview says would merge or split.

The proofs are about the code that runs, vector code included. They say that an answer is right if
there is one, so they don't say that a good input is accepted, or that a run won't stop on a failed
check.

### Proved
**The rules work together as described,** once their text has been read:
- `retain` beats `ignore` in any order, and a rule about one function, `through` and `handler`
  included, is about all its equivalents. `ignore` never hides a handler frame.
- `same` holds along a chain, joins nothing else, and shows the functions by their lowest number.

**Every stack gets the right signature.** The fast code gives the same one as a plain, slow version,
and these hold of both:
- A stack that the rules would empty keeps its original frames, and no other stack gets that
  signature.
- Otherwise, the frames that stay are in their original order, and none of them is ignored.
- A retained frame is never removed, even past a cut, around an overflow or among a handler's frames.
- A stack with no handler frame has the same signature with `handler` rules as without them.
- Putting frames that end in a handler frame before a stack doesn't change its signature, unless one
  of them is retained or the rules would empty that stack.
- Folding never makes a function vanish from a stack, and leaves no cycle that could be folded.
- Adding or lowering `depth`, with the other rules unchanged, never splits a group.
- Two overflows have the same signature exactly when they have the same cycle, begun anywhere, and
  the same retained frames before and after it. No other report has that signature. Under
  `overflow N`, the cycle is the shortest that the run's first N frames repeat. That a recursion
  gives the same cycle wherever it begins or ends is only tested.

**A preview gives each stack its true signatures,** under both the old rules and the new, even when
it saves time by squeezing that stack just once.

**No report is lost or counted twice within any of these steps:**
- When a file is divided among the cores, the reports that they read add up to the file's, as long
  as it isn't rewritten.
- Each line that isn't blank or a comment becomes one report, or stops the reading. The fast code
  reads its frames as they're written, or leaves the line to a plain parser, as it does an indented
  one. How that parser reads them is only tested.
- Each report is passed on to be counted once for each set of rules, with its signature under them.
- Each report that arrives to be counted is counted once, in a group with its signature. Reports
  with the same signature and the same hash of it share a group, and the parts of a group that
  splits add up to it.

Those steps leave three gaps, for the checks and tests below:
- No proof joins the steps across the cores, or says that no report is left waiting at the end.
- The sizes of a preview's new groups aren't proved. The reports whose signatures don't change are
  added to them in a last step, and no claim says that it counts them right.
- To save memory, a signature may be worked out again from its line in the file. The proofs suppose
  that it comes out the same as the first time.

**Reports don't pile up while they wait to be counted.** After each batch of lines, each queue that
they wait in is within its limit, which is set to 2 MB. Nothing else about memory is proved. That a
core never waits forever for another is only tested.

**Damage and notes aren't read as names.** Rules that have a zero byte are never accepted, and nor is
a batch of lines of stacks that has one. No report that's read has a name with `#` between blanks.
Which line the error names, and what it says, are only tested.

**Errors stay short.** What's said to be wrong with a line of stacks or rules has at most 256 bytes,
however long the line is. What it quotes, and the file's name and the line's number that are printed
before it, are only tested.

### Checked on every run
If one of these fails, the run stops with exit code 101 and prints no groups.
- The groups add up to the number of reports that were read. In a preview, so do the new groups.
- The parts of each merge and split that's shown add up to its group.
- Indexes and arithmetic that the compiler couldn't prove safe are in range.
- Each example that's shown, and each signature that's worked out again from a file, has the 32-bit
  hash of its group. From a file, one that hasn't means that the file has changed, so the exit code
  is 2.

### Only tested
- Rules are read as they're written, and so are frames by the plain parser. The fast code reads a
  line as that parser would, and lines get the right numbers.
- Byte-order marks at the start of a line never change an answer.
- No merge or split that's left out moves more reports than one of its kind that's shown.
- A recursion with no retained frame is in one group however deep it went, from two turns on, unless
  `overflow` is given. NOTES.md has an example of the rare exceptions.
- The reports that are kept as possible examples don't pile up, and more reports of the same pairs of
  groups take no more memory to count.
- The output is the same from a file, a pipe and a redirected standard input, however the work is
  shared among the cores.
- Each part of a preview goes to the right new group, the right groups count as merged, split or
  unchanged, and the ranking, examples and printing are right. The whole output is compared with a
  separate slow model on generated inputs, and test/millions.py checks millions of reports whose
  groups are known.

## Finding your way in the code
The input is cut into *pieces*, and a *worker* on each core takes one at a time. It reads a *strip*
of reports, squeezes them, and puts each in a *queue* for one *shard*, which is a part of the table
of groups. The cores take turns with the shards.

| Job | Files in src/ | Its main claims are on |
|-|-|-|
| Parse and compile rules | rule_files, rules | `parse`, `compile` |
| Cut the input into pieces | input, files | the reading of a file's pieces |
| Read lines | scanner, numbers, reports | `read_strip`, `parse_stack`, `BadLine` |
| Say what a signature is | meaning, plain | the proofs in meaning.stet |
| Squeeze | squeezer, lookup, finders, handlers, overflows, cycles, cuts | `Squeezer.squeeze` |
| Squeeze just once in a preview | common_rules | `common` |
| Queue reports | workers, queues | `Worker.add_lines` |
| Count them | shards, groups | `Shard.add`, `Shard.add_arrivals` |
| Rank and print | results, preview, ranking, printing | the check that the groups add up |

The longer steps of the proofs are in src/proofs/. A module's tests are beside it, those of the
whole command are in src/main.tests and src/end_to_end/, and the slow model is src/model.tests. The
scripts in test/ run the built program. To check a change, run `stet prove --thorough` and then
`stet test --thorough --scripts`.
