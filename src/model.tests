// A plain, slow version of the program, written from README.md. It calls none of the real code.
import random

// With so few functions, rules overlap and stacks repeat themselves.
pub const function_count = 12

pub type Function = Int where 0 <= it < function_count
pub type Kind = ignore | retain | same | through | handler

// A function and up to two that follow it.
pub data Run { first: Function, extra: Extra }
pub type Extra = Int where 0 <= it <= 2
pub type Runs = List<Run> where 1 <= it.size <= 2
pub data Rule { kind: Kind, runs: Runs }
pub type RuleList = List<Rule> where it.size <= 6
pub type Cycles = Int where 0 <= it <= 8
pub type Depth = Int where 1 <= it <= 12
pub type RunSize = Int where 16 <= it <= 24
pub data RuleSet { rules: RuleList, cycles: Cycles?, depth: Depth?, overflow: RunSize? }

// Function n is written as `base + n * step`.
pub fn RuleSet.file_text(self, base: Int = 0, step: Int = 1) -> Text {
  var text = if @cycles is some(limit) { "cycles {limit}\n" } else { "" }
  for rule in @rules {
    text.add(rule.kind.name)
    for run in rule.runs {
      text.add(" {base + run.first * step}")
      if run.extra > 0 { text.add("-{base + (run.first + run.extra) * step}") }
    }

    text.add("\n")
  }

  if @depth is some(depth) { text.add("depth {depth}\n") }
  if @overflow is some(size) { text.add("overflow {size}\n") }
  text
}

fn Rule.functions(self) -> List<Int> {
  @runs.flat_map(run => List.filled_by(run.extra + 1, step => run.first + step))
}

fn RuleSet.equivalents(self, function: Int) -> List<Int> {
  var found: List<Int> = [function]
  for _ in @rules {
    for rule in @rules {
      if rule.kind is :same and rule.functions().any(named => found.has(named)) {
        for named in rule.functions() { found.push_unique(named) }
      }
    }
  }

  found
}

fn RuleSet.says(self, kind: Kind, function: Int) -> Bool {
  equivalents = @equivalents(function)
  @rules.any(rule => rule.kind == kind and rule.functions().any(named => equivalents.has(named)))
}

pub fn RuleSet.name(self, function: Int) -> Int { @equivalents(function).sorted()[0] }

pub fn RuleSet.retains(self, function: Int) -> Bool { @says(:retain, function) }

pub fn RuleSet.is_through(self, function: Int) -> Bool { @says(:through, function) }

pub fn RuleSet.is_handler(self, function: Int) -> Bool { @says(:handler, function) }

pub fn RuleSet.ignores(self, function: Int) -> Bool {
  @says(:ignore, function) and not @retains(function)
}

pub type Stack = List<Function> where it.size <= 12
pub type Stacks = List<Stack> where it.size <= 12

pub fn numbers(stacks: Stacks) -> List<List<Int>> {
  stacks.map(stack => stack.map(function => Int(function)))
}

// Repeats parts of what it has so far, whole or not, so that cycles nest and overlap.
pub fn recursive_stack(edit rng: random.Rng, base: Int) -> List<u32> {
  size = rng.below(70)
  functions = 2 + rng.below(function_count + 4)
  var stack = List<u32>()
  while stack.size < size {
    if stack.is_empty() or rng.below(5) > 0 {
      stack.push(u32(base + rng.below(functions)))
    } else {
      length = 1 + rng.below(min(stack.size, 10))
      for _ in 0..rng.below(3 * length + 1) { stack.push(stack[stack.size - length]) }
    }
  }

  stack
}

// Has up to three runs, each of about the size of an overflow. The next may begin inside the last.
pub fn deep_stack(edit rng: random.Rng, base: Int) -> List<u32> {
  functions = 2 + rng.below(function_count + 2)
  var stack = List<u32>()
  for _ in 0..1 + rng.below(3) {
    for _ in 0..1 + rng.below(5) { stack.push(u32(base + rng.below(functions))) }
    length = 1 + rng.below(min(stack.size, 9))
    for _ in 0..6 + rng.below(24) { stack.push(stack[stack.size - length]) }
  }

  for _ in 0..rng.below(3) { stack.push(u32(base + rng.below(functions))) }
  stack
}

pub data Signature { frames: List<Int>, is_overflow: Bool = false }

// The frames that neither `handler` nor `ignore` removes.
pub fn RuleSet.left_of(self, stack: [Int]) -> List<Int> {
  var left = List<Int>()
  for function in stack {
    if not @ignores(function) { left.push(function) }
    if @is_handler(function) { left.retain(frame => @retains(frame)) }
  }

  left
}

pub fn RuleSet.signature(self, stack: [Int]) -> Signature {
  var frames = @left_of(stack).map(function => @name(function))
  if frames.is_empty() { return Signature { frames: copy stack } }
  if @overflow_frames(frames) is some(kept) { return Signature { frames: kept, is_overflow: true } }
  while @first_repeat(frames) is some((start, end)) { frames.remove_range(start, end) }
  Signature { frames: @cut(frames) }
}

fn RuleSet.overflow_frames(self, frames: [Int]) -> List<Int>? {
  (start, end) = try @first_run(frames)
  run = frames[start..end]
  var length = 1
  while run != repeated(run[..length], run.size) { length += 1 }
  turns = List.filled_by(length, first => run[first..length] + run[..first])
  (before, after) = (frames[..start], frames[end..])
  before.filter(frame => @retains(frame))
    + turns.sorted()[0]
    + after.filter(frame => @retains(frame))
}

fn repeated(cycle: [Int], size: Int) -> List<Int> {
  List.filled_by(size, at => cycle[at % cycle.size])
}

// Returns the whole of the run. It tries the longest cycle first, since any will do to find it.
fn RuleSet.first_run(self, frames: [Int]) -> (Int, Int)? {
  size = try @overflow
  for start in 0..frames.size {
    rest = frames[start..]
    for length in reverse 1..min(@cycles else 8, rest.size) + 1 {
      count = rest.common_prefix(repeated(rest[..length], rest.size)).size
      if count >= size and not rest[..length].any(frame => @retains(frame)) {
        return (start, start + count)
      }
    }
  }

  none
}

fn RuleSet.cut(self, frames: [Int]) -> List<Int> {
  depth = @depth else return copy frames
  counted = List.filled_by(frames.size, at => at).filter(at => not @is_through(frames[at]))
  last = counted.get(depth - 1) else return copy frames
  frames[..last + 1] + frames[last + 1..].filter(frame => @retains(frame))
}

// Finds the repeat that ends first, and of those the shortest.
fn RuleSet.first_repeat(self, frames: [Int]) -> (Int, Int)? {
  for end in 1..=frames.size {
    for length in 1..=min(@cycles else 8, end / 2) {
      repeat = frames[end - length..end]
      is_repeat = repeat == frames[end - 2 * length..end - length]
      if is_repeat and not repeat.any(frame => @retains(frame)) { return (end - length, end) }
    }
  }

  none
}

fn spelled(stack: [Int]) -> Text { stack.map(frame => "{frame}").join(" ") }

fn line_text(stack: [Int]) -> Text { "r: {spelled(stack)}".trim() }

pub fn input_text(stacks: [List<Int>]) -> Text {
  stacks.map(stack => "{line_text(stack)}\n").join("")
}

// Writes the stacks of an input or an output with the numbers that `file_text` gives them.
pub fn renumbered(text: Str, base: Int, step: Int) -> Text {
  text.lines()
    .map(line => {
      (front, some(stack)) = line.cut_last(':') else return "{line}\n"
      frames = stack.words()
        .map(word => if word.to_int() is some(n) { " {base + n * step}" } else { " {word}" })
      "{front}:{frames.join("")}\n"
    })
    .join("")
}

// `members` are positions in the input.
data Group { signature: Signature, members: List<Int> }

fn Group.title(self) -> Text {
  if @signature.is_overflow { return "{spelled(@signature.frames)} (overflow)" }
  if @signature.frames.is_empty() { "(no frames)" } else { spelled(@signature.frames) }
}

fn RuleSet.ranked_groups(self, stacks: [List<Int>]) -> List<Group> {
  var groups = List<Group>()
  for at, stack in stacks {
    signature = @signature(stack)
    match groups.find_where(group => group.signature == signature) {
      some(found) => groups[found].members.push(at)
      none => groups.push(Group { signature, members: [at] })
    }
  }

  groups.sorted_by(group => (-group.members.size, group.members[0]))
}

fn examples_text(stacks: [List<Int>], members: [Int]) -> Text {
  members.map(at => "    line {at + 1}: {line_text(stacks[at])}\n").join("")
}

// What `group` prints when it shows every group, and every report as an example.
pub fn group_output(stacks: [List<Int>], rule_set: RuleSet) -> Text {
  groups = rule_set.ranked_groups(stacks)
  var out = "{stacks.size.with_noun("report")} in {groups.size.with_noun("group")}\n"
  for at, group in groups {
    share = (100.0 * F64(group.members.size) / F64(stacks.size)).to_fixed(1)
    out.add("\n#{at + 1}  {group.members.size.with_noun("report")} ({share}%): {group.title()}\n")
    out.add(examples_text(stacks, group.members))
  }

  out
}

// Lists each of `own` that shares reports with several of `others`, by how many are outside its
// largest part.
fn changes(
  stacks: [List<Int>],
  own: [Group],
  title: Str,
  others: [Group],
  link: Str,
) -> List<Text> {
  var found = List<(Int, Text)>()
  for at, group in own {
    var parts = List<(List<Int>, Text)>()
    for other_at, other in others {
      common = group.members.filter(member => other.members.has(member))
      if common.is_empty() { continue }
      size = other.members.size.with_noun("report")
      parts.push((common, "  {common.size} {link} #{other_at + 1} ({size}): {other.title()}\n"))
    }

    if parts.size < 2 { continue }
    parts.sort_by(part => (-part.0.size, part.0[0]))
    heading = "\n{title} #{at + 1} ({group.members.size.with_noun("report")}): {group.title()}\n"
    text = heading + parts.map(part => part.1 + examples_text(stacks, part.0)).join("")
    found.push((parts[1..].sum(part => part.0.size), text))
  }

  found.sorted_by(change => -change.0).map(change => copy change.1)
}

// What `preview` prints when it shows everything. It compares two separate runs.
pub fn preview_output(stacks: [List<Int>], old_rules: RuleSet, new_rules: RuleSet) -> Text {
  before = old_rules.ranked_groups(stacks)
  after = new_rules.ranked_groups(stacks)
  merges = changes(stacks, after, "Merge into new", before, "from old")
  splits = changes(stacks, before, "Split of old", after, "to new")
  unchanged = before.count(group => after.any(other => other.members == group.members))
  summary = "{stacks.size.with_noun("report")} in {before.size.with_noun("group")} "
    + "under the old rules, and in {after.size} under the new\n"
    + "{merges.size.with_noun("merge")}, {splits.size.with_noun("split")}, "
    + "{unchanged.with_noun("group")} with the same reports as before\n"
  summary + merges.join("") + splits.join("")
}
