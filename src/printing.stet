// The text that the commands print.
import ./reports { Frame }
import ./tally { GroupId, Tally }

fn reports_text(count: Int) -> Text { count.with_noun("report") }

fn stack_text(stack: [Frame]) -> Text {
  if stack.is_empty() { "(no frames)" } else { stack.map(frame => "{frame}").join(" ") }
}

// Rounds to a tenth of a percent.
fn percent_text(part: Int, whole: Int) -> Text {
  tenths = (2000 * part + whole) / (2 * whole)
  "{tenths / 10}.{tenths % 10}%"
}

fn add_examples(edit out: Text, groups: Tally, id: GroupId) {
  for example in groups.examples_of(id) {
    out.add("    line {example.line}: {reports.printable(example.text)}\n")
  }
}

// Says what was left out of a list, so that the counts still add up.
fn rest_text(groups: Tally, left_out: [GroupId]) -> Text {
  count = left_out.sum(id => groups.count(id))
  "and {left_out.size.with_noun("more group")} with {reports_text(count)}"
}

pub fn groups_text(groups: Tally, top: Size) -> Text {
  ranking = groups.ranking()
  shown = ranking.first_items(top)
  var out = "{reports_text(groups.report_count)} in {ranking.size.with_noun("group")}\n"
  for at, id in shown {
    count = groups.count(id)
    share = percent_text(count, groups.report_count)
    out.add("\n#{at + 1}  {reports_text(count)} ({share}): {stack_text(groups.key(id))}\n")
    add_examples(edit out, groups, id)
  }

  if shown.size < ranking.size { out.add("\n{rest_text(groups, ranking[shown.size..])}\n") }
  out
}
