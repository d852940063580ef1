// Why the search skips no run, and why the one that it finds is the one that meaning.stet defines.
part of overflows

spec fn is_periodic(slots: [Frame], from: Int, to: Int, length: Int) -> Bool {
  0 <= from
    and 0 <= length
    and to <= slots.size
    and every i in from + length..to { slots[i] == slots[i - length] }
}

spec fn has_no_retained(slots: [Frame], from: Int, to: Int, rules: Rules) -> Bool {
  0 <= from
    and to <= slots.size
    and every i in from..to { rules.fate_of(slots[i]) is not :retained }
}

// No run of a cycle that's shorter than `limit` begins in `from..to`.
spec fn has_no_run(slots: [Frame], from: Int, to: Int, limit: Int, rules: Rules) -> Bool {
  every start in from..to {
    every length in 1..limit { not meaning.has_run_at(slots, start, length, rules) }
  }
}

spec fn is_first_run(
  slots: [Frame],
  from: Int,
  to: Int,
  start: Int,
  length: Int,
  rules: Rules,
) -> Bool {
  size = rules.overflow else return false
  0 <= from <= start
    and start + size <= to <= slots.size
    and meaning.has_run_at(slots, start, length, rules)
    and meaning.first_run(slots[from..to], rules)
      == meaning.Run { start: start - from, end: start - from + size, length }
}

proof fn last_clear_lanes(mask: rows.Mask) {
  spec clear = mask.leading_zeros()
  claim clear == 16 or has_bit(mask, 15 - clear) by bits
  claim every k in 0..16 { k < 16 - clear or not has_bit(mask, k) } by bits
}

// If the last turn of a run has no retained frame, nor has any other.
proof fn one_turn_tells(slots: [Frame], from: Int, to: Int, length: Int, rules: Rules) {
  require 1 <= length,
    is_periodic(slots, from, to, length),
    has_no_retained(slots, to - length, to, rules)
  decreases to - from
  claim has_no_retained(slots, from, to, rules)

  if from < to - length { one_turn_tells(slots, from + 1, to, length, rules) }
}

proof fn run_in_slots(slots: [Frame], from: Int, to: Int, start: Int, length: Int, rules: Rules) {
  require 0 <= from <= to <= slots.size, from <= start
  claim meaning.has_run_at(slots[from..to], start - from, length, rules)
    == (start + (rules.overflow else 0) <= to and meaning.has_run_at(slots, start, length, rules))
}

proof fn found_first(slots: [Frame], from: Int, to: Int, start: Int, length: Int, rules: Rules) {
  require 0 <= from <= start, start + (rules.overflow else 0) <= to <= slots.size
  require meaning.has_run_at(slots, start, length, rules)
  require has_no_run(slots, from, start, 9, rules),
    has_no_run(slots, start, start + 1, length, rules)
  claim is_first_run(slots, from, to, start, length, rules)

  run_in_slots(slots, from, to, start, length, rules)
  if meaning.first_run(slots[from..to], rules) is some(run) {
    run_in_slots(slots, from, to, from + run.start, run.length, rules)
  }
}

proof fn found_none(slots: [Frame], from: Int, to: Int, start: Int, rules: Rules) {
  require 0 <= from <= to <= slots.size,
    start + (rules.overflow else 0) > to,
    has_no_run(slots, from, start, 9, rules)
  claim meaning.first_run(slots[from..to], rules) is none

  if meaning.first_run(slots[from..to], rules) is some(run) {
    run_in_slots(slots, from, to, from + run.start, run.length, rules)
  }
}

// The run may go on to `end`.
proof fn overflow_in_slots(
  slots: [Frame],
  from: Int,
  to: Int,
  start: Int,
  length: Int,
  end: Int,
  rules: Rules,
) {
  require is_first_run(slots, from, to, start, length, rules)
  require start + (rules.overflow else 0) <= end <= to, has_no_retained(slots, start, end, rules)
  claim meaning.first_run(slots[from..to], rules) is some(run)
    and meaning.overflow_frames(slots[from..to], run, rules)
      == retained_in(slots[from..start], rules)
        + meaning.lowest_turn(slots[start..start + length])
        + retained_in(slots[end..to], rules)

  past = start + (rules.overflow else 0)
  prove retained_in(slots[past..end], rules).is_empty()
}
