// A hash table that gives each signature a group.
//
// There may be millions of groups, so their signatures lie end to end in one long list, and no
// group has an allocation of its own. Where hardly any group gets a second report, the signatures
// would fill most of the memory and never be read. So if the input can be read again, a table stops
// storing them, and *recalls* one from the group's first report when it meets the same hash.
import ./buckets { Buckets }
import ./flows { GroupId }
import ./lines { Place }
import ./queues { Entry, Queue }
import ./ranking { Standing }
import ./reports { Frame }
import ./rows { load, mask_of, width }

// Some reports, which may be added in any order. No report after `last_example` is one of the
// first few, once there are that many.
pub data Members { count: Int = 0, first: Place, last_example: Place }

pub fn Members.new(first: Place) -> Members { Members { first, last_example: first } }

pub inline fn Members.standing(self) -> Standing { Standing { count: @count, first: @first } }

// Counts a report, and returns whether it may be one of the first `few`.
pub inline fn Members.add(edit self, place: Place, few: Size) -> Bool {
  @count += 1
  if @count > few and place > @last_example { return false }
  @first = min(@first, place)
  @last_example = max(@last_example, place)
  true
}

pub fn Members.absorb(edit self, other: Members) {
  @count += other.count
  @first = min(@first, other.first)
}

// `key` says where the signature is stored, or is `not_stored` if it has to be recalled. A group
// takes 32 bytes, so it never lies across two cache lines.
pub data Group { members: Members, key: Size }

const not_stored = 0

// Recalling a signature takes about as long as storing this many.
const recall_cost = 32

const reports_per_pass = 128

pub type Groups {
  buckets: Buckets = Buckets(),
  pub all: List<Group> = [],
  signatures: Store = Store {},
  trial_size: Size?,         // It stores the signatures of this many groups, or with none, of all.
  repeated_count: Size = 0,  // About how many groups have had a second report.
}

pub fn Groups.new(trial_size: Size?) -> Groups { Groups { trial_size } }

pub fn Groups.signature<E>(
  self,
  id: GroupId,
  recall: fn(Place) -> List<Frame> fails E,
) -> List<Frame> fails E {
  key = @all[id].key
  if key == not_stored { recall(@all[id].members.first) } else { copy @signatures.get(key) }
}

// Sets `known` to the group of each report of the queue, or to none where that takes more than a
// quick look. Nearly all that it reads is in main memory or another core's cache. So each step is a
// short loop of its own, which keeps many fetches under way at once.
pub simd fn Groups.find_known(self, queue: Queue, edit known: List<GroupId?>) {
  entries = queue.entries
  known.clear()
  known.grow_to(entries.size, none)
  if @all.is_empty() { return }

  var guesses = [u32(0); reports_per_pass], keys = [0; reports_per_pass]
  for first in 0..entries.size by reports_per_pass {
    part = entries[first..].first_items(reports_per_pass)
    for entry in part { @buckets.prefetch(entry.hash) }
    for at, entry in part { guesses[at] = @buckets.guess(entry.hash) }
    for at in 0..part.size { keys[at] = @all[guesses[at]].key }
    for at, entry in part { @signatures.prefetch(keys[at], entry.size) }
    for at, entry in part {
      if @signatures.matches(keys[at], queue, entry) { known[first + at] = guesses[at] }
    }
  }
}

// `known` is what `find_known` said of the report, or none. A new group has no members yet.
pub inline fn Groups.find_or_insert<E>(
  edit self,
  known: GroupId?,
  queue: Queue,
  entry: Entry,
  recall: fn(Place) -> List<Frame> fails E,
) -> GroupId fails E {
  id = known
    else @find(queue.signature(entry), entry.hash, recall)
    else return @insert(queue, entry)
  @repeated_count += Int(@all[id].members.count == 1)
  id
}

// A group that has the same hash gets its signature stored, so that the two can be compared.
inline fn Groups.find<E>(
  edit self,
  signature: [Frame],
  hash: u32,
  recall: fn(Place) -> List<Frame> fails E,
) -> GroupId? fails E {
  loop {
    id = try @buckets.find(
      hash,
      id => @all[id].key == not_stored or @signatures.get(@all[id].key) == signature,
    )
    edit group = @all[id]
    if group.key != not_stored { return id }
    group.key = @signatures.add(recall(group.members.first))
  }
}

inline fn Groups.insert(edit self, queue: Queue, entry: Entry) -> GroupId {
  key = if @is_worth_storing() { @signatures.add(queue.signature(entry)) } else { not_stored }
  @all.push(Group { members: Members(entry.place), key })
  @buckets.add(entry.hash)
}

inline fn Groups.is_worth_storing(self) -> Bool {
  trial_size = @trial_size else return true
  @all.size < trial_size or @all.size < recall_cost * @repeated_count
}

// Signatures, end to end. Each has its size at its *key*, and its frames after that. A spare row
// comes first, so that a row can end wherever a signature does.
type Store { frames: List<Frame> = List.filled(width, 0) }

inline fn Store.get(self, key: Size) -> [Frame] { @frames[key + 1..key + 1 + @frames[key]] }

fn Store.add(edit self, signature: [Frame]) -> Size {
  key = @frames.size
  @frames.push(u32(signature.size))
  @frames.extend(signature)
  key
}

// Covers a signature of up to three rows. The processor fetches a longer one by itself.
inline fn Store.prefetch(self, key: Size, size: Size) {
  for line in 0..4 { @frames.prefetch(key + min(line * width, size)) }
}

// Compares by rows that end inside the signature, so it reads nothing that wasn't prefetched.
inline fn Store.matches(self, key: Size, queue: Queue, entry: Entry) -> Bool {
  size = Int(entry.size)
  if (key == not_stored) | (@frames[key] != size) { return false }

  ours = @frames[key + 1 - width..key + 1 + size]
  theirs = queue.frames.slots[entry.start - width..entry.start + size]
  var differences = differences_at(ours, theirs, size)
    | differences_at(ours, theirs, min(width, size))
    | differences_at(ours, theirs, min(2 * width, size))
  for at in 3 * width..size by width { differences |= differences_at(ours, theirs, at) }

  // The rows of a short signature begin before it.
  u32(differences) >> (width - min(size, width)) == 0
}

inline fn differences_at(ours: [Frame], theirs: [Frame], at: Size) -> rows.Mask {
  (a, b) = (load(ours, at), load(theirs, at))
  mask_of(k => a[k] != b[k])
}
