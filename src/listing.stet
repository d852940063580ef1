// What the commands have to show, which is a small part of what they counted.
import ./reports { Signature }

// A report's whole line. It's only trimmed when it's printed, since it's read again before that,
// and a byte-order mark after a blank is part of its name.
pub data Example { line: Int, text: List<u8> }

pub data Group { rank: Int, count: Int, signature: Signature }

// Some reports of `group`: all of them in a listing, and in a preview those that it shares with a
// group under the other rules.
pub data Part { group: Group, count: Int, examples: List<Example> }

// The largest of `part_count` parts, which have `count` reports in all.
pub data Parts { count: Int, part_count: Int, shown: List<Part> }
  where adds_up(count - shown.sum(part => part.count), part_count - shown.size)

// Each part that isn't shown has a report, and there are no others.
fn adds_up(other_reports: Int, other_parts: Int) -> Bool {
  if other_parts == 0 { other_reports == 0 } else { 0 < other_parts <= other_reports }
}

// A new group that merges several old ones, or an old one that splits.
pub data Change { group: Group, parts: Parts }
  where parts.count == group.count, parts.part_count > 1

pub data Changes { count: Int, shown: List<Change> }

pub data Preview {
  report_count: Int,
  old_group_count: Int,
  new_group_count: Int,
  unchanged_count: Int,
  merges: Changes,
  splits: Changes,
}
