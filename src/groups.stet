// A hash table that gives each signature a group.
//
// There may be millions of groups, so their signatures lie end to end in one long list, and no
// group has an allocation of its own. Where hardly any group gets a second report, the signatures
// would fill most of the memory and never be read. So if the input can be read again, a table stops
// storing them, and *recalls* one from the group's first report when it meets the same hash.
part proofs/groups

import ./buckets { Buckets }
import ./flows { GroupId }
import ./lines { Place }
import ./queues { Entry, Queue }
import ./ranking { Standing }
import ./reports { Frame, Signature, SpecSignature }
import ./rows { load, mask_of, width }

// Some reports, which may be added in any order. No report after `last_example` is one of the
// first few, once there are that many.
pub data Members { count: Int = 0, first: Place, last_example: Place }

pub fn Members.new(first: Place) -> Members { Members { first, last_example: first } }

pub inline fn Members.standing(self) -> Standing { Standing { count: @count, first: @first } }

// Counts a report, and returns whether it may be one of the first `few`.
pub inline fn Members.add(edit self, place: Place, few: Size) -> Bool {
  claim @count == old @count + 1

  @count += 1
  if @count > few and place > @last_example { return false }
  @first = min(@first, place)
  @last_example = max(@last_example, place)
  true
}

pub fn Members.absorb(edit self, other: Members) {
  @count += other.count
  @first = min(@first, other.first)
}

// `key` says where the signature is stored, or is `not_stored` if it has to be recalled. Proofs
// know it either way. A group takes 32 bytes, so it never lies across two cache lines.
pub data Group { members: Members, key: Size, signature: ProofOnly<SpecSignature> }

const not_stored = 0

// Recalling a signature takes about as long as storing this many.
const recall_cost = 32

const reports_per_pass = 128

pub type Groups {
  buckets: Buckets = Buckets(),
  pub readonly all: List<Group> = [],
  signatures: Store = Store {},
  trial_size: Size?,         // It stores the signatures of this many groups, or with none, of all.
  repeated_count: Size = 0,  // About how many groups have had a second report.

  // Each signature that was recalled was the one that its group began with.
  pub readonly is_faithful: ProofOnly<Bool> = proof_only(true),
}
  claim @buckets.hashes.size == @all.size and @signatures.frames.size >= width
  claim every group in @all { group.key == not_stored or @signatures.has_key(group.key) }
  claim every group in @all {
    if @is_faithful and group.key != not_stored { @signatures.at(group.key) == group.signature }
  }

  // No signature has two groups, as long as it always comes with the same hash.
  claim every later, group in @all {
    every earlier in 0..later {
      if @is_faithful and @buckets.hashes[earlier] == @buckets.hashes[later] {
        @all[earlier].signature != group.signature
      }
    }
  }

  // A table for a stream never recalls anything.
  claim if @trial_size is none {
    @is_faithful and every group in @all { group.key != not_stored }
  }

pub spec fn Groups.report_count(self) -> Int { @all.sum(group => group.members.count) }

pub spec fn Groups.count_with(self, signature: SpecSignature) -> Int {
  @all.sum(group => if group.signature == signature { group.members.count } else { 0 })
}

// Whether the group is one for this signature.
pub spec fn Groups.is_for(self, id: Int, signature: SpecSignature) -> Bool {
  @all.get(id) is some(group) and (not @is_faithful or group.signature == signature)
}

// It has the groups that `earlier` had, in the same places, and maybe more.
pub spec fn Groups.extends(self, earlier: Groups) -> Bool {
  earlier.all.size <= @all.size
    and (earlier.is_faithful or not @is_faithful)
    and every id, group in earlier.all { @all[id].signature == group.signature }
}

// The same, and no report has been added or taken away.
pub spec fn Groups.counts_as(self, earlier: Groups) -> Bool {
  @extends(earlier)
    and @report_count() == earlier.report_count()
    and (every id, group in @all {
      group.members.count == (earlier.all.get(id)?.members.count else 0)
    })
    and every signature: SpecSignature { @count_with(signature) == earlier.count_with(signature) }
}

pub fn Groups.new(trial_size: Size?) -> Groups {
  claim result.all.is_empty() and result.is_faithful

  Groups { trial_size }
}

// Counts a report, and returns whether it may be one of its group's first `few`.
pub inline fn Groups.add_member(edit self, id: GroupId, place: Place, few: Size) -> Bool {
  claim @has_added(old self, id, 1)

  @all[id].members.add(place, few)
}

pub fn Groups.add_members(edit self, id: GroupId, members: Members) {
  claim @has_added(old self, id, members.count)

  @all[id].members.absorb(members)
}

pub spec fn Groups.has_added(self, earlier: Groups, id: Int, count: Int) -> Bool {
  @extends(earlier)
    and 0 <= id < @all.size
    and @all.size == earlier.all.size
    and @is_faithful == earlier.is_faithful
    and @report_count() == earlier.report_count() + count
    and (every other, group in @all {
      group.members.count == earlier.all[other].members.count + if other == id { count } else { 0 }
    })
    and every signature: SpecSignature {
      @count_with(signature)
        == earlier.count_with(signature) + if @all[id].signature == signature { count } else { 0 }
    }
}

pub fn Groups.has_hash(self, id: GroupId, hash: u32) -> Bool {
  claim result == (@buckets.hashes.get(id) == hash)

  @buckets.find(hash, found => found == id) is not none
}

pub fn Groups.signature<E>(self, id: GroupId, recall: fn(Place) -> Signature fails E) -> Signature
    fails E {
  key = @all[id].key
  if key == not_stored { recall(@all[id].members.first) } else { @signatures.get(key) }
}

// Sets `known` to the group of each report of the queue, or to none where that takes more than a
// quick look. Nearly all that it reads is in main memory or another core's cache. So each step is a
// short loop of its own, which keeps many fetches under way at once.
pub simd fn Groups.find_known(self, queue: Queue, edit known: List<GroupId?>) {
  claim @are_known(known, queue)

  entries = queue.entries
  known.clear()
  known.grow_to(entries.size, none)
  if @all.is_empty() { return }

  var guesses = [u32(0); reports_per_pass], keys = [0; reports_per_pass]
  for first in 0..entries.size by reports_per_pass {
    part = entries[first..].first_items(reports_per_pass)
    for entry in part { @buckets.prefetch(entry.hash) }
    for at, entry in part { guesses[at] = @buckets.guess(entry.hash) }
    for at in 0..part.size { keys[at] = @all[guesses[at]].key }
    for at, entry in part { @signatures.prefetch(keys[at], entry.size) }
    for at, entry in part {
      if @signatures.matches(keys[at], queue, entry) { known[first + at] = guesses[at] }
    }
  }
}

pub spec fn Groups.are_known(self, known: [GroupId?], queue: Queue) -> Bool {
  known.size == queue.entries.size and every index, item in queue.items() {
    if known[index] is some(id) { @is_for(id, item.signature) }
  }
}

// `known` is what `find_known` said of the report, or none. A new group has no members yet.
pub inline fn Groups.find_or_insert<E>(
  edit self,
  known: GroupId?,
  queue: Queue,
  entry: Entry,
  recall: fn(Place) -> Signature fails E,
) -> GroupId fails E {
  spec signature = entry.item(queue.frames.slots).signature
  proved require if known is some(id) { @is_for(id, signature) }
  claim @counts_as(old self)
  claim if succeeds {
    @is_for(result, signature)
      and @all.size == max(old @all.size, result + 1)
      and result <= old @all.size
  }

  id = known
    else @find(queue.frames_of(entry), entry, recall)
    else return @insert(queue.frames_of(entry), entry)

  @repeated_count += Int(@all[id].members.count == 1)
  id
}

// A group that has the same hash gets its signature stored, so that the two can be compared.
inline fn Groups.find<E>(
  edit self,
  frames: [Frame],
  entry: Entry,
  recall: fn(Place) -> Signature fails E,
) -> GroupId? fails E {
  spec signature = SpecSignature { frames, is_overflow: entry.is_overflow }
  claim @counts_as(old self) and @all.size == old @all.size
  claim if succeeds {
    if result is some(id) { @is_for(id, signature) } else { @lacks(signature, entry.hash) }
  }

  loop {
    id = try @buckets.find(entry.hash, id => @may_have(id, frames, entry.is_overflow))
    if @all[id].key != not_stored { return id }
    @restore(id, recall(@all[id].members.first))
  }
}

inline fn Groups.may_have(self, id: GroupId, frames: [Frame], is_overflow: Bool) -> Bool {
  group = @all.get(id) else return false
  group.key == not_stored
    or (@signatures.is_overflow(group.key) == is_overflow
      and @signatures.frames_of(group.key) == frames)
}

inline fn Groups.restore(edit self, id: GroupId, recalled: Signature) {
  proved require @all.get(id)?.key == not_stored
  claim @counts_as(old self) and @all.size == old @all.size

  @is_faithful = proof_only(@is_faithful and recalled.as_spec() == @all[id].signature)
  @all[id].key = @signatures.add(recalled.frames, recalled.is_overflow)
}

inline fn Groups.insert(edit self, frames: [Frame], entry: Entry) -> GroupId {
  spec signature = SpecSignature { frames, is_overflow: entry.is_overflow }
  proved require @lacks(signature, entry.hash)
  claim @counts_as(old self) and @is_for(result, signature)
  claim result == old @all.size and @all.size == result + 1

  key = if @is_worth_storing() { @signatures.add(frames, entry.is_overflow) } else { not_stored }
  @all.push(Group { members: Members(entry.place), key, signature: proof_only(signature) })
  @buckets.add(entry.hash)
}

inline fn Groups.is_worth_storing(self) -> Bool {
  trial_size = @trial_size else return true
  @all.size < trial_size or @all.size < recall_cost * @repeated_count
}

// Signatures, end to end. Each has a header at its *key*, and its frames after that. A spare row
// comes first, so that a row can end wherever a signature does.
type Store { frames: List<Frame> = List.filled(width, 0) }

// A header has the number of frames, and then 1 for an overflow or else 0.
const header_size = 2

fn Store.get(self, key: Size) -> Signature {
  claim result.as_spec() == @at(key)

  Signature { frames: copy @frames_of(key), is_overflow: @is_overflow(key) }
}

inline fn Store.frames_of(self, key: Size) -> [Frame] {
  claim result == @at(key).frames

  @frames[key + header_size..key + header_size + @frames[key]]
}

inline fn Store.is_overflow(self, key: Size) -> Bool {
  claim result == @at(key).is_overflow

  @frames[key + 1] == 1
}

fn Store.add(edit self, frames: [Frame], is_overflow: Bool) -> Size {
  claim result == old @frames.size
    and @frames.size > result
    and @at(result) == SpecSignature { frames, is_overflow }
  claim result < width or @has_key(result)
  claim every key: Size {
    if (old self).has_key(key) { @has_key(key) and @at(key) == (old self).at(key) }
  }

  key = @frames.size
  @frames.push(u32(frames.size))
  @frames.push(u32(Int(is_overflow)))
  @frames.extend(frames)
  key
}

// Covers a signature of up to three rows. The processor fetches a longer one by itself.
inline fn Store.prefetch(self, key: Size, size: Size) {
  for line in 0..4 {
    @frames.prefetch(key + min(line * width, header_size + size - 1))
  }
}

// Compares by rows that end inside the signature, so it reads nothing that wasn't prefetched.
inline fn Store.matches(self, key: Size, queue: Queue, entry: Entry) -> Bool {
  claim if result {
    key != not_stored and @at(key) == entry.item(queue.frames.slots).signature
  }

  size = Int(entry.size)
  if (key == not_stored) | (@frames[key] != size) | (@is_overflow(key) != entry.is_overflow) {
    return false
  }

  ours = @frames[key + header_size - width..key + header_size + size]
  theirs = queue.frames.slots[entry.start - width..entry.start + size]
  are_equal_after_a_row(ours, theirs, size)
}

inline fn are_equal_after_a_row(ours: [Frame], theirs: [Frame], size: Size) -> Bool {
  proved require ours.size == width + size and theirs.size == width + size
  claim if result { ours[width..] == theirs[width..] }

  var differences = differences_at(ours, theirs, size)
    | differences_at(ours, theirs, min(width, size))
    | differences_at(ours, theirs, min(2 * width, size))

  spec first_rows = differences
  for at in 3 * width..size by width {
    invariant differences != 0
      or (first_rows == 0 and every i in 3 * width..at { ours[i] == theirs[i] })
    invariant size > 3 * width or differences == first_rows

    differences |= differences_at(ours, theirs, at)
  }

  // The rows of a short signature begin before it.
  proof last_lanes_clear(differences, min(size, width))
  u32(differences) >> (width - min(size, width)) == 0
}

inline fn differences_at(ours: [Frame], theirs: [Frame], at: Size) -> rows.Mask {
  claim every k in 0..width { has_bit(result, k) == (ours[at + k] != theirs[at + k]) }

  (a, b) = (load(ours, at), load(theirs, at))
  mask_of(k => a[k] != b[k])
}
