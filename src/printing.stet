// The text that the commands print.
import ./preview { Change, Preview, Side }
import ./reports { Frame }
import ./tally { GroupId, Tally }

fn reports_text(count: Int) -> Text { count.with_noun("report") }

fn stack_text(stack: [Frame]) -> Text {
  if stack.is_empty() { "(no frames)" } else { stack.map(frame => "{frame}").join(" ") }
}

// Rounds to a tenth of a percent.
fn percent_text(part: Int, whole: Int) -> Text {
  tenths = (2000 * part + whole) / (2 * whole)
  "{tenths / 10}.{tenths % 10}%"
}

fn add_examples(edit out: Text, groups: Tally, id: GroupId) {
  for example in groups.examples_of(id) {
    out.add("    line {example.line}: {reports.printable(example.text)}\n")
  }
}

// Says what was left out of a list, so that the counts still add up.
fn rest_text(groups: Tally, left_out: [GroupId]) -> Text {
  count = left_out.sum(id => groups.count(id))
  "and {left_out.size.with_noun("more group")} with {reports_text(count)}"
}

pub fn groups_text(groups: Tally, top: Size) -> Text {
  ranking = groups.ranking()
  shown = ranking.first_items(top)
  var out = "{reports_text(groups.report_count)} in {ranking.size.with_noun("group")}\n"
  for at, id in shown {
    count = groups.count(id)
    share = percent_text(count, groups.report_count)
    out.add("\n#{at + 1}  {reports_text(count)} ({share}): {stack_text(groups.key(id))}\n")
    add_examples(edit out, groups, id)
  }

  if shown.size < ranking.size { out.add("\n{rest_text(groups, ranking[shown.size..])}\n") }
  out
}

// How a list of merges or of splits is worded. `own` is the side that has the changed group.
table Wording | noun: Str | title: Str   | own: Str | link: Str | other: Str {
  merges      | "merge"   | "Merge into" | "new"    | "from"    | "old"
  splits      | "split"   | "Split of"   | "old"    | "to"      | "new"
}

pub fn preview_text(preview: Preview, top: Size) -> Text {
  merges = preview.after.changes(preview.flows)
  splits = preview.before.changes(preview.flows)
  var out = "{reports_text(preview.flows.report_count)} in "
  out.add("{preview.before.groups.group_count().with_noun("group")} under the old rules, ")
  out.add("and in {preview.after.groups.group_count().with_commas()} under the new\n")
  out.add("{merges.size.with_noun("merge")}, {splits.size.with_noun("split")}, ")
  out.add("{preview.unchanged_count().with_noun("group")} with the same reports as before\n")
  out.add(changes_text(:merges, merges, preview.flows, preview.after, preview.before, top))
  out.add(changes_text(:splits, splits, preview.flows, preview.before, preview.after, top))
  out
}

fn changes_text(
  wording: Wording,
  changes: [Change],
  flows: Tally,
  own: Side,
  other: Side,
  top: Size,
) -> Text {
  if changes.is_empty() { return "" }

  own_ranks = ranks_by_group(own.groups)
  other_ranks = ranks_by_group(other.groups)
  var out = ""
  for change in changes.first_items(top) {
    out.add("\n{wording.title} {wording.own} #{own_ranks[change.group]} ")
    out.add("({reports_text(own.groups.count(change.group))}): ")
    out.add("{stack_text(own.groups.key(change.group))}\n")
    for flow in change.flows.first_items(top) {
      group = other.group_of_flow[flow]
      out.add("  {flows.count(flow).with_commas()} {wording.link} {wording.other} ")
      out.add("#{other_ranks[group]} ({reports_text(other.groups.count(group))}): ")
      out.add("{stack_text(other.groups.key(group))}\n")
      add_examples(edit out, flows, flow)
    }

    if change.flows.size > top { out.add("  {rest_text(flows, change.flows[top..])}\n") }
  }

  if changes.size > top {
    out.add("\nand {(changes.size - top).with_noun("more {wording.noun}")}\n")
  }

  out
}

fn ranks_by_group(groups: Tally) -> List<Int> {
  var ranks = List.filled(groups.group_count(), 0)
  for at, id in groups.ranking() { ranks[id] = at + 1 }
  ranks
}
