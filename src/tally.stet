// Counts the reports that share a key, and keeps the first few of each group as examples.
//
// There may be millions of groups, so their keys and examples lie end to end in a few long lists,
// and no group has an allocation of its own.
import ./listing
import ./ranking { Leaders, Standing }
import ./reports { Frame }

// Groups are numbered from 0, in the order of their first reports.
pub type GroupId = u32

// A report as it was written.
pub data Example { line: Int, text: [u8] }

type Group { hash: u32, key_start: Size, key_end: Size, count: Int = 0, last_example: Size? = none }

type SavedExample { group: GroupId, line: Int, start: Size, end: Size, earlier: Size? }

// A place in the hash table. It repeats the hash, so that a search seldom reads the wrong group.
type Slot { hash: u32, group: GroupId }

const no_group = u32.max_value()
const empty_slot = Slot { hash: 0, group: no_group }

pub type Tally {
  seed: u64,
  max_examples: Size,
  slots: List<Slot>,  // Open addressing. The size is a power of two, and at most half are in use.
  groups: List<Group> = [],
  keys: List<Frame> = [],
  examples: List<SavedExample> = [],
  example_text: List<u8> = [],
  pub readonly report_count: Int = 0,
}

// The seed changes no result. A random one keeps an input from being crafted to collide.
pub fn Tally.new(seed: u64, max_examples: Size) -> Tally {
  Tally { seed, max_examples, slots: List.filled(16, empty_slot) }
}

pub fn Tally.group_count(self) -> Size { @groups.size }

pub fn Tally.count(self, id: GroupId) -> Int { @groups[id].count }

pub fn Tally.key(self, id: GroupId) -> [Frame] { @keys[@groups[id].key_start..@groups[id].key_end] }

pub fn Tally.examples_of(self, id: GroupId) -> List<Example> {
  var found = List<Example>(), next = @groups[id].last_example
  while next is some(at) {
    saved = @examples[at]
    found.push(Example { line: saved.line, text: @example_text[saved.start..saved.end] })
    next = saved.earlier
  }

  found.reverse()
  found
}

pub fn Tally.standing(self, id: GroupId) -> Standing { Standing { count: @count(id), first: id } }

pub fn Tally.shown_examples(self, id: GroupId) -> List<listing.Example> {
  @examples_of(id).map(each => listing.Example { line: each.line, text: each.text })
}

pub fn Tally.listing(self, top: Size) -> listing.Parts {
  var leaders = Leaders<GroupId>.new(top), shown = List<listing.Part>()
  for id in 0..@groups.size { leaders.offer(@standing(u32(id)), u32(id)) }
  for at, leader in leaders.finish() {
    count = leader.standing.count
    group = listing.Group { rank: at + 1, count, signature: @key(leader.item) }
    shown.push(listing.Part { group, count, examples: @shown_examples(leader.item) })
  }

  listing.Parts { count: @report_count, part_count: @groups.size, shown }
}

pub fn Tally.add(edit self, key: [Frame], report: Example) {
  id = @add_count(key, 1)
  if @groups[id].count <= @max_examples { @save_example(id, report) }
}

// Counts reports without saving an example.
pub fn Tally.add_count(edit self, key: [Frame], count: Int) -> GroupId {
  @add_hashed(hash_frames(@seed, key), key, count)
}

// Adds the tally of a later part of the input, whose line 1 follows `lines_before` lines.
pub fn Tally.absorb(edit self, later: Tally, lines_before: Int) {
  require later.seed == @seed, later.max_examples == @max_examples

  var ids = List<GroupId>(), room = List<Int>()
  for group in later.groups {
    id = @add_hashed(group.hash, later.keys[group.key_start..group.key_end], group.count)
    ids.push(id)
    room.push(@max_examples - (@groups[id].count - group.count))
  }

  for saved in later.examples {
    if room[saved.group] <= 0 { continue }
    room[saved.group] -= 1
    text = later.example_text[saved.start..saved.end]
    @save_example(ids[saved.group], Example { line: lines_before + saved.line, text })
  }
}

fn Tally.save_example(edit self, id: GroupId, report: Example) {
  start = @example_text.size
  @example_text.extend(report.text)
  earlier = replace(edit @groups[id].last_example, @examples.size)
  @examples.push(SavedExample {
    group: id,
    line: report.line,
    start,
    end: @example_text.size,
    earlier,
  })
}

fn Tally.add_hashed(edit self, hash: u32, key: [Frame], count: Int) -> GroupId {
  id = @find_or_insert(hash, key)
  @groups[id].count += count
  @report_count += count
  id
}

fn Tally.find_or_insert(edit self, hash: u32, key: [Frame]) -> GroupId {
  last = @slots.size - 1
  var at = Int(hash) & last
  while @slots[at].group != no_group {
    slot = @slots[at]
    if slot.hash == hash and @key(slot.group) == key { return slot.group }
    at = (at + 1) & last
  }

  if @groups.size == no_group { panic("there are more groups than a GroupId can number") }
  id = u32(@groups.size)
  @slots[at] = Slot { hash, group: id }
  @groups.push(Group { hash, key_start: @keys.size, key_end: @keys.size + key.size })
  @keys.extend(key)
  if 2 * @groups.size > @slots.size { @slots = doubled(@slots) }
  id
}

fn doubled(slots: [Slot]) -> List<Slot> {
  var wider = List.filled(2 * slots.size, empty_slot)
  last = wider.size - 1
  for slot in slots {
    if slot.group == no_group { continue }
    var at = Int(slot.hash) & last
    while wider[at].group != no_group { at = (at + 1) & last }
    wider[at] = slot
  }

  wider
}

// Takes four frames with each multiplication, as wyhash does.
fn hash_frames(seed: u64, frames: [Frame]) -> u32 {
  secret = seed ^ 0x9e37_79b9_7f4a_7c15
  var state = mix(seed +% u64(frames.size), 0xa076_1d64_78bd_642f), at: Size = 0
  while at + 4 <= frames.size {
    low = u64(frames[at]) | (u64(frames[at + 1]) << 32)
    high = u64(frames[at + 2]) | (u64(frames[at + 3]) << 32)
    state = mix(low ^ secret, high ^ state)
    at += 4
  }

  for frame in frames[at..] { state = mix(u64(frame) ^ secret, state) }
  u32.wrap(mix(state, 0xe703_7ed1_a0b4_28db))
}

fn mix(a: u64, b: u64) -> u64 { (a *% b) ^ a.mul_high(b) }
