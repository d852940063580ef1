// The text that the commands print.
import ./listing { Changes, Example, Group, Parts, Preview }
import ./reports { Signature }

fn reports_text(count: Int) -> Text { count.with_noun("report") }

// Ends the line.
fn add_signature(edit out: Text, signature: Signature) {
  if signature.frames.is_empty() { out.add(" (no frames)") }
  for frame in signature.frames { out.add(" {frame}") }
  if signature.is_overflow { out.add(" (overflow)") }
  out.add("\n")
}

// Rounds to a tenth of a percent.
fn percent_text(part: Int, whole: Int) -> Text {
  tenths = (2000 * part + whole) / (2 * whole)
  "{tenths / 10}.{tenths % 10}%"
}

fn add_examples(edit out: Text, examples: [Example]) {
  for example in examples {
    text = reports.printable(reports.without_marks(example.text).trim())
    out.add("    line {example.line}: {text}\n")
  }
}

// Says what was left out of a list, if anything, so that the counts still add up.
fn rest_text(parts: Parts) -> Text? {
  left_out = parts.part_count - parts.shown.size
  if left_out == 0 { return none }
  count = parts.count - parts.shown.sum(part => part.count)
  "and {left_out.with_noun("more group")} with {reports_text(count)}"
}

pub fn groups_text(groups: Parts) -> Text {
  var out = "{reports_text(groups.count)} in {groups.part_count.with_noun("group")}\n"
  for part in groups.shown {
    share = percent_text(part.count, groups.count)
    out.add("\n#{part.group.rank}  {reports_text(part.count)} ({share}):")
    add_signature(edit out, part.group.signature)
    add_examples(edit out, part.examples)
  }

  if rest_text(groups) is some(rest) { out.add("\n{rest}\n") }
  out
}

// How a list of merges or of splits is worded. `own` is the side that has the changed group.
table Wording | noun: Str | title: Str   | own: Str | link: Str | other: Str {
  merges      | "merge"   | "Merge into" | "new"    | "from"    | "old"
  splits      | "split"   | "Split of"   | "old"    | "to"      | "new"
}

pub fn preview_text(preview: Preview) -> Text {
  var out = "{reports_text(preview.report_count)} in "
  out.add("{preview.old_group_count.with_noun("group")} under the old rules, ")
  out.add("and in {preview.new_group_count.with_commas()} under the new\n")
  out.add("{preview.merges.count.with_noun("merge")}, {preview.splits.count.with_noun("split")}, ")
  out.add("{preview.unchanged_count.with_noun("group")} with the same reports as before\n")
  add_changes(edit out, :merges, preview.merges)
  add_changes(edit out, :splits, preview.splits)
  out
}

fn add_group(edit out: Text, group: Group) {
  out.add("#{group.rank} ({reports_text(group.count)}):")
  add_signature(edit out, group.signature)
}

fn add_changes(edit out: Text, wording: Wording, changes: Changes) {
  for change in changes.shown {
    out.add("\n{wording.title} {wording.own} ")
    add_group(edit out, change.group)
    for part in change.parts.shown {
      out.add("  {part.count.with_commas()} {wording.link} {wording.other} ")
      add_group(edit out, part.group)
      add_examples(edit out, part.examples)
    }

    if rest_text(change.parts) is some(rest) { out.add("  {rest}\n") }
  }

  left_out = changes.count - changes.shown.size
  if left_out > 0 {
    out.add("\nand {left_out.with_noun("more {wording.noun}")}\n")
  }
}
