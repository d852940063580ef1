// A hash table that gives each signature a group.
//
// There may be millions of groups, so their signatures lie end to end in one long list, and no
// group has an allocation of its own. Where hardly any group gets a second report, the signatures
// would fill most of the memory and never be read. So if the input can be read again, a table stops
// storing them, and *recalls* one from the group's first report when it meets the same hash.
import ./flows { GroupId, Target }
import ./lines { Place }
import ./queues { Entry, Queue }
import ./ranking { Standing }
import ./reports { Frame }
import ./rows { load, mask_of, width }

// Some reports, which may be added in any order. No report after `last_example` is one of the
// first few, once there are that many.
pub data Members { count: Int = 0, first: Place, last_example: Place }

pub fn Members.new(first: Place) -> Members { Members { first, last_example: first } }

pub inline fn Members.standing(self) -> Standing { Standing { count: @count, first: @first } }

// Counts a report, and returns whether it may be one of the first `few`.
pub inline fn Members.add(edit self, place: Place, few: Size) -> Bool {
  @count += 1
  if @count > few and place > @last_example { return false }
  @first = min(@first, place)
  @last_example = max(@last_example, place)
  true
}

pub fn Members.absorb(edit self, other: Members) {
  @count += other.count
  @first = min(@first, other.first)
}

// The signature's size is at `key` in the table's frames, and the signature follows it. `key` is
// `not_stored` if it has to be recalled.
pub data Group { members: Members, key: Size, target: Target = Target {} }

const not_stored = 0

// Recalling a signature takes about as long as storing this many.
const recall_cost = 32

// It repeats the hash, so that a search seldom reads the wrong group. `number` is the id plus one,
// or 0 in a slot that's free.
type Slot { hash: u32, number: u32 }

const free_slot = Slot { hash: 0, number: 0 }

pub type Groups {
  slots: List<Slot>,  // Open addressing. The size is a power of two, and a quarter are free.
  pub all: List<Group> = [],
  frames: List<Frame>,  // It begins with a spare row, so that a row can end at any signature's end.
  trial_size: Size?,  // It stores the signatures of this many groups, or with none, of all.
  repeated_count: Size = 0,  // About how many groups have had a second report.
}

pub fn Groups.new(trial_size: Size?) -> Groups {
  Groups { trial_size, slots: List.filled(16, free_slot), frames: List.filled(width, 0) }
}

pub fn Groups.signature<E>(
  self,
  id: GroupId,
  recall: fn(Place) -> List<Frame> fails E,
) -> List<Frame> fails E {
  key = @all[id].key
  if key == not_stored { return recall(@all[id].members.first) }
  copy @frames[key + 1..key + 1 + @frames[key]]
}

// Fetches into the cache what finding the queue's groups will read. Each loop asks for what the
// next one needs, so that many fetches are under way at once. `likely` is only there to be reused.
pub fn Groups.prefetch(self, queue: Queue, edit likely: List<u32>) {
  last = @slots.size - 1
  for entry in queue.entries { @slots.prefetch(Int(entry.hash) & last) }

  likely.clear()
  for entry in queue.entries {
    number = @slots[@next_slot(entry.hash, Int(entry.hash))].number
    @all.prefetch(Int(number) - 1)
    likely.push(number)
  }

  for at, entry in queue.entries {
    if likely[at] == 0 { continue }
    key = @all[likely[at] - 1].key
    for line in 0..3 { @frames.prefetch(key + min(line * width, Int(entry.size))) }
    @frames.prefetch(key + entry.size)
  }
}

// Returns the first slot from `from` on that's free or has this hash.
inline fn Groups.next_slot(self, hash: u32, from: Size) -> Size {
  last = @slots.size - 1
  var at = from & last
  while (@slots[at].number != 0) & (@slots[at].hash != hash) { at = (at + 1) & last }
  at
}

// A new group has no members yet.
pub inline fn Groups.find_or_insert<E>(
  edit self,
  queue: Queue,
  entry: Entry,
  recall: fn(Place) -> List<Frame> fails E,
) -> GroupId fails E {
  var at = @next_slot(entry.hash, Int(entry.hash))
  while @slots[at].number != 0 {
    id = @slots[at].number - 1
    if @all[id].key == not_stored { @all[id].key = @store(recall(@all[id].members.first)) }
    if @has_signature(@all[id].key, queue, entry) {
      @repeated_count += Int(@all[id].members.count == 1)
      return id
    }

    at = @next_slot(entry.hash, at + 1)
  }

  @insert(at, queue, entry)
}

// Compares by rows that end inside the signature, so it reads nothing that wasn't prefetched.
inline fn Groups.has_signature(self, key: Size, queue: Queue, entry: Entry) -> Bool {
  size = Int(entry.size)
  if @frames[key] != size { return false }

  ours = @frames[key + 1 - width..key + 1 + size]
  theirs = queue.frames.slots[entry.start - width..entry.start + size]
  var differences = differences_at(ours, theirs, size)
    | differences_at(ours, theirs, min(width, size))
    | differences_at(ours, theirs, min(2 * width, size))
  for at in 3 * width..size by width { differences |= differences_at(ours, theirs, at) }

  // The rows of a short signature begin before it.
  u32(differences) >> (width - min(size, width)) == 0
}

inline fn differences_at(ours: [Frame], theirs: [Frame], at: Size) -> rows.Mask {
  (a, b) = (load(ours, at), load(theirs, at))
  mask_of(k => a[k] != b[k])
}

fn Groups.insert(edit self, slot: Size, queue: Queue, entry: Entry) -> GroupId {
  number = u32.of(@all.size + 1) else panic("there are more groups than a GroupId can number")
  @slots[slot] = Slot { hash: entry.hash, number }
  key = if @is_worth_storing() { @store(queue.signature(entry)) } else { not_stored }
  @all.push(Group { members: Members(entry.place), key })
  if 4 * @all.size > 3 * @slots.size { @slots = doubled(@slots) }
  number - 1
}

fn Groups.is_worth_storing(self) -> Bool {
  trial_size = @trial_size else return true
  @all.size < trial_size or @all.size < recall_cost * @repeated_count
}

// Returns the signature's key.
fn Groups.store(edit self, signature: [Frame]) -> Size {
  key = @frames.size
  @frames.push(u32(signature.size))
  @frames.extend(signature)
  key
}

fn doubled(slots: [Slot]) -> List<Slot> {
  var wider = List.filled(2 * slots.size, free_slot)
  last = wider.size - 1
  for slot in slots {
    if slot.number == 0 { continue }
    var at = Int(slot.hash) & last
    while wider[at].number != 0 { at = (at + 1) & last }
    wider[at] = slot
  }

  wider
}
