import random
import sim
import system { FakeDisk }
import tasks
import ./listing { Change, Preview }
import ./model
import ./plain
import ./preview
import ./printing
import ./reports
import ./results
import ./rule_files
import ./rules

with Fs, Disk, FileInfo, FileControl = FakeDisk.new()

// How the work is divided.
type Division {
  is_file: Bool,
  piece_bytes: Size,
  shard_count: Int = 2,
  queue_size: Size = 1,
  max_queue_bytes: Size = 1 << 20,
}

const undivided = Division { is_file: false, piece_bytes: 1 << 20, shard_count: 1 }

fn tally_text(text: Str, division: Division, settings: Settings) -> Tally {
  io.save("stacks", text)
  Division { is_file, piece_bytes, shard_count, queue_size, max_queue_bytes } = division
  input: Input = if is_file {
    :file(ReportFile { file: io.open("stacks"), size: text.size, piece_bytes })
  } else {
    :stream(io.reader("stacks"), piece_bytes)
  }

  tally(input, Settings { ..settings, shard_count, queue_size, max_queue_bytes, trial_groups: 0 })
}

fn groups_text(text: Str, division: Division) -> Text {
  counted = tally_text(text, division, Settings(rules.defaults(), none, 2))
  printing.groups_text(results.largest_groups(counted, 9))
}

fn preview_text(text: Str, division: Division) -> Text {
  settings = Settings(rule_files.parse("ignore 8"), rule_files.parse("ignore 9"), 2)
  printing.preview_text(preview.preview(tally_text(text, division, settings), 9))
}

fn each_division() -> Division {
  (shard_count, queue_size, max_queue_bytes) = each((1, 1, 1000), (3, 2, 1000), (2, 9, 0))
  (is_file, piece_bytes) = (each(true, false), each(1, 5, 12))
  Division { is_file, piece_bytes, shard_count, queue_size, max_queue_bytes }
}

test "neither how the work is divided nor the order in which cores do it changes the groups" {
  text = "1 2\n\n3\n# 4\nlong name: 1 2\r\n3\n5\n1 2\n5\n1 2\n3"
  expected = groups_text(text, undivided)
  expect expected.starts_with("9 reports in 3 groups\n")
  division = each_division()
  simulate(only: [], () => { expect groups_text(text, division) == expected })
}

test "neither how the work is divided nor the order in which cores do it changes a preview" {
  text = "1 8\n1\n1 9\n1\n1 8\n1 9\n1\n1 8\n2 9\n1 9\n3\n"
  expected = preview_text(text, undivided)
  expect expected.contains("1 merge, 1 split, 2 groups with the same")
  division = each_division()
  simulate(only: [], () => { expect preview_text(text, division) == expected })
}

// Function n is written as `base + n * step`.
fn expect_models_preview(
  stacks: [List<Int>],
  old_set: model.RuleSet,
  new_set: model.RuleSet,
  division: Division,
  base: Int = 0,
  step: Int = 1,
) {
  (old_text, new_text) = (old_set.file_text(base, step), new_set.file_text(base, step))
  settings = Settings(rule_files.parse(old_text), rule_files.parse(new_text), 99)
  counted = tally_text(model.renumbered(model.input_text(stacks), base, step), division, settings)
  expect printing.preview_text(preview.preview(counted, 99))
    == model.renumbered(model.preview_output(stacks, old_set, new_set), base, step)
}

test "a preview whose work is divided gives the model's output" (
  old_rules: model.RuleSet,
  new_rules: model.RuleSet,
  is_file: Bool,
  seed: u64,
) {
  var rng = random.new(seed)
  stacks = List.filled_by(40, _ => List.filled_by(rng.below(4), _ => rng.below(6)))
  division = Division { is_file, piece_bytes: 60, shard_count: 3, queue_size: 1 + rng.below(5) }
  expect_models_preview(stacks, old_rules, new_rules, division)
}

// A small change leaves most reports to the common rules. The numbers are far apart, so that those
// rules are hashed or searched, and a run of functions is a range of up to 660 million.
test "a preview of one more rule, or one fewer, about scattered functions gives the model's output" (
  rule_set: model.RuleSet,
  is_added: Bool,
  is_wide: Bool,
  seed: u64,
) {
  set_time_limit(120s)
  var rng = random.new(seed), fewer = copy rule_set.rules
  if not fewer.is_empty() { _ = fewer.remove(rng.below(fewer.size)) }
  other_set = model.RuleSet { ..rule_set, rules: fewer }
  (old_set, new_set) = if is_added { (other_set, rule_set) } else { (rule_set, other_set) }
  (base, step) = if is_wide { (rng.below(1000), 330_000_000) } else { (rng.below(1 << 31), 1000) }
  stacks = List.filled_by(30, _ => {
    model.recursive_stack(edit rng, 0).first_items(rng.below(7)).map(frame => Int(frame) % 14)
  })

  division = Division { is_file: true, piece_bytes: 300 }
  expect_models_preview(stacks, old_set, new_set, division, base, step)
}

// The stacks are parts of a few, so that groups have several reports.
test "a preview of deep stacks gives the model's output, when one rule comes, changes or goes" (
  rule_set: model.RuleSet,
  other: model.RuleSet,
  is_file: Bool,
  seed: u64,
) {
  set_time_limit(120s)
  var rng = random.new(seed)
  old_set = model.RuleSet { ..rule_set, overflow: rule_set.overflow else 16 }
  new_set = match rng.below(3) {
    0 => model.RuleSet { ..old_set, depth: other.depth }
    1 => model.RuleSet { ..old_set, overflow: other.overflow }
    else => model.RuleSet {
      ..old_set,
      rules: old_set.rules.first_items(5) + other.rules.first_items(1),
    }
  }

  wholes = List.filled_by(3, _ => model.deep_stack(edit rng, 0).map(frame => Int(frame)))
  stacks = List.filled_by(12, at => copy wholes[at % 3][rng.below(6)..].first_items(rng.below(40)))
  (before, after) = if rng.below(2) == 0 { (old_set, new_set) } else { (new_set, old_set) }
  expect_models_preview(stacks, before, after, Division { is_file, piece_bytes: 300 })
}

test "nothing is shown if the groups have a report more or fewer than were read" {
  division = Division { is_file: each(true, false), piece_bytes: 4 }
  var counted =
    tally_text("1\n\n2\n# 3\n1\n", division, Settings(rules.defaults(), rules.defaults(), 1))
  expect counted.report_count == 3
  counted.report_count += each(-1, 1)
  sim.allow_panics(2)
  expect tasks.isolated(() => results.largest_groups(counted, 9)) fails tasks.StopReport { .. }
  expect tasks.isolated(() => preview.preview(counted, 9)) fails tasks.StopReport { .. }
}

test "the first bad line is reported, by its number in the whole input" {
  division = Division { is_file: each(true, false), piece_bytes: each(1, 5, 1000) }
  simulate(only: [], () => {
    expect groups_text("1\n\n2\n3\n4\nx\n5\ny\n", division) fails BadLine { line: 6, .. }
  })
}

// The first piece has a whole strip, whose last two reports wait to be squeezed by both rules, and
// then a bad line. Its worker may go on to another piece before that line's turn comes.
test "the reports before a bad line aren't taken for another piece's" {
  first_piece = "10\n".repeat(126) + "2 9\n2 9\nx\n"
  text = first_piece + "9\n".repeat(126)
  io.save("stacks", text)
  settings = Settings(rules.defaults(), rule_files.parse("ignore 9"), 0)
  job = Job {
    settings: Settings { ..settings, shard_count: 1, queue_size: 1, trial_groups: 0 },
    file: ReportFile { file: io.open("stacks"), size: text.size, piece_bytes: first_piece.size },
  }

  file = job.file else panic("it was just set")
  with Shelf = Depot(job) {
    workers.with_worker(job.settings, (edit worker) => {
      expect add_piece(file, 0, edit worker, job) is :bad_line(BadLine { line: 129, .. })
      expect add_piece(file, 1, edit worker, job) == :added(Progress { lines: 126, reports: 126 })
    })
  }
}

test "a file is read as a stream is, wherever its pieces are cut" {
  set_time_limit(120s)
  long_line = "long: {"1234 ".repeat(300)}"
  text = each("\u{feff}", "\u{feff}1\n\n2", "\n\n1\n", "1\n{long_line}\n1\n{long_line}")
  expected = groups_text(text, undivided)
  for piece_bytes in [2, 3, 4, 700, 1509, 4000] {
    if text.size >= 100 * piece_bytes { continue }
    expect groups_text(text, Division { is_file: true, piece_bytes }) == expected
  }
}

test "a piece may begin or end anywhere among a line's byte-order marks" {
  text = "~# a: 1\n~~1 2\n~\n~b: 1 2\n~ 3\n~~"
  division = Division { is_file: each(true, false), piece_bytes: each(1..9) }
  expect groups_text(text.replace("~", "\u{feff}"), division)
    == groups_text(text.replace("~", ""), undivided)
}

test "what's added to a file once it's open is left out, and a file that shrinks is an error" {
  io.save("stacks", "1 2\n3 45\n")
  settings = Settings(rules.defaults(), none, 1)
  grown = tally(:file(ReportFile { file: io.open("stacks"), size: 7, piece_bytes: 4 }), settings)
  expect results.largest_groups(grown, 9).shown[1].examples[0].text == "3 4"
  expect tally(
    :file(ReportFile { file: io.open("stacks"), size: 12, piece_bytes: 4 }),
    settings,
  ) fails io.Error { reason: :changed, .. }
}

test "a report that's gone by the time its signature is recalled is an error" {
  counted = tally_text(
    "1 2\n",
    Division { is_file: true, piece_bytes: 9 },
    Settings(rules.defaults(), none, 0),
  )
  io.open_to_write("stacks").write_at(0, each("x", "#"))
  expect results.largest_groups(counted, 9) fails io.Error { reason: :changed, .. }
}

test "a report that has become another is an error, when it's read for a signature or an example" {
  settings = Settings(rules.defaults(), none, each(0, 1))
  counted = tally_text("1 2\n", Division { is_file: true, piece_bytes: 9 }, settings)
  io.open_to_write("stacks").write_at(0, "3")
  expect results.largest_groups(counted, 9) fails io.Error { reason: :changed, .. }
}

test "a report that's no longer an overflow is an error, though its signature has the same frames" {
  text = "7 ".repeat(16) + "\n"
  settings = Settings(rule_files.parse("overflow 16"), none, 0)
  counted = tally_text(text, Division { is_file: true, piece_bytes: 99 }, settings)
  io.open_to_write("stacks").write_at(0, " ")
  expect results.largest_groups(counted, 9) fails io.Error { reason: :changed, .. }
}

test "an example that has become another report is an error, even if its signature is stored" {
  settings = Settings(rules.defaults(), none, 2)
  counted = tally_text("1 2\n1 2\n", Division { is_file: true, piece_bytes: 9 }, settings)
  io.open_to_write("stacks").write_at(4, "3")
  expect results.largest_groups(counted, 9) fails io.Error { reason: :changed, .. }
}

fn without_examples(shown: Preview) -> List<Text> {
  printing.preview_text(shown)
    .lines()
    .filter(line => not line.starts_with("    line "))
    .map(line => "{line}")
}

fn expect_members(changes: [Change], own_rules: rules.Rules, other_rules: rules.Rules) {
  for change in changes {
    for part in change.parts.shown {
      for example in part.examples {
        stack = reports.parse_stack(example.text) else panic("an example is a report")
        expect plain.squeeze(stack, own_rules) == change.group.signature
        expect plain.squeeze(stack, other_rules) == part.group.signature
      }
    }
  }
}

test "however a file is rewritten, what's shown is what was counted, or the run fails" (seed: u64) {
  var rng = random.new(seed)
  (old_rules, new_rules) = (rule_files.parse("ignore 1"), rule_files.parse("ignore 2"))
  text = model.input_text(List.filled_by(12, _ => List.filled_by(2, _ => rng.below(4))))
  division = Division { is_file: true, piece_bytes: 30 }
  counted = tally_text(text, division, Settings(old_rules, new_rules, rng.below(3)))
  expected = without_examples(preview.preview(counted, 9))
  for _ in 0..20 {
    at = rng.below(text.size)
    io.open_to_write("stacks").write_at(at, ["0123 \n#x".bytes[rng.below(8)]])
    shown = preview.preview(counted, 9) catch io.Error { reason: :changed, .. } {
      io.open_to_write("stacks").write_at(0, text)
      continue
    }

    expect without_examples(shown) == expected
    expect_members(shown.merges.shown, new_rules, old_rules)
    expect_members(shown.splits.shown, old_rules, new_rules)
  }
}

// Every repeat is recalled, so a read can fail while other cores are waiting for that shard.
test "a read that fails ends the run, and any run that ends well has the right output" {
  text = "1 8\n1 9\n2\n1 8\n1 9\n2\n"
  expected = preview_text(text, undivided)
  division = Division { is_file: true, piece_bytes: 4, shard_count: 1, max_queue_bytes: 0 }
  simulate(() => {
    printed = preview_text(text, division) catch io.Error(_) { return }
    expect printed == expected
  })
}

// Stacks of two frames, the first of which says which group merges or splits. Some are far more
// common than others, so a large group often moves few reports. There are more groups than a list
// of leaders holds before it drops some.
test "whatever top is, no merge or split that's left out moves more than one that's shown" (
  is_merge: Bool,
  is_file: Bool,
  seed: u64,
) {
  var rng = random.new(seed)
  parts = List.filled_by(rng.below(40), _ => {
    List.filled_by(1 + rng.below(3), _ => 1 + rng.below(1 << rng.below(4)))
  })

  var lines = List<Text>(), moved = List<Int>()
  for group, sizes in parts {
    for at, size in sizes { lines.grow_by(size, "{group} {100 + at}\n") }
    moved.push(sizes.sum() - (sizes.max() else panic("it has a part")))
  }

  rng.shuffle(edit lines)
  (cut, whole) = (rule_files.parse("depth 1"), rules.defaults())
  settings = if is_merge { Settings(whole, cut, 0) } else { Settings(cut, whole, 0) }
  division = Division { is_file, piece_bytes: 300, shard_count: 3, queue_size: 50 }
  counted = tally_text(lines.join(""), division, settings)
  most_first = moved.filter(count => count > 0).sorted().reversed()
  for top in [0, 1, 2, 5, 99] {
    shown = preview.preview(counted, top)
    changes = if is_merge { shown.merges } else { shown.splits }
    expect changes.count == most_first.size
    expect changes.shown.map(change => moved[change.group.signature.frames[0]])
      == most_first.first_items(top)
  }
}
