import random
import ./queues { push_report }

fn queue_of(signatures: [Signature], hash: fn(Int) -> u32) -> Queue {
  var queue = Queue()
  for at, signature in signatures { push_report(edit queue, signature, hash(at), at) }
  queue
}

fn signatures_of(stacks: [List<Frame>]) -> List<Signature> {
  stacks.map(frames => Signature { frames })
}

// Each signature is given twice, and has a different one before it the second time.
fn expect_kept_apart(signatures: [Signature]) {
  var groups = Groups(each(none, some(0), some(20))), known = List<GroupId?>()
  reports = signatures + signatures.reversed()
  queue = queue_of(reports, _ => u32.max_value())
  ids = queue.entries.map(
    entry => Int(groups.find_or_insert(none, queue, entry, at => reports[at]))
  )
  groups.find_known(queue, edit known)
  for at, id in known { expect id is none or id == u32(ids[at]) }

  expected = List.filled_by(signatures.size, id => id)
  expect ids == expected + expected.reversed()
  for id, signature in signatures {
    expect groups.signature(u32(id), at => reports[at]) == signature
  }
}

test "a quick look finds a signature of any size, and none that differs from it in one frame" {
  size = each(0, 1, 15, 16, 17, 32, 33, 48, 49, 64, 65)
  signatures = List.filled_by(size + 1, odd => List.filled_by(size, at => u32(Int(at == odd))))
  queue = queue_of(signatures_of(signatures + [List.filled(size + 1, u32(0))]), _ => 5)
  var groups = Groups(none), known = List<GroupId?>()
  _ = groups.find_or_insert(none, queue, queue.entries[size], _ => panic("it's stored"))
  groups.find_known(queue, edit known)
  expect known == List.filled_by(size + 2, at => if at == size { some(u32(0)) } else { none })
}

test "signatures are only stored while enough of them come again" {
  var groups = Groups(4), recalled = List<Place>()
  frames = List.filled_by(40, at => u32(at)) + [38, 39, 40, 40]
  queue = queue_of(frames.map(frame => Signature { frames: [frame] }), at => frames[at])
  for entry in queue.entries {
    id = groups.find_or_insert(none, queue, entry, at => {
      recalled.push(at)
      Signature { frames: [frames[at]] }
    })

    expect id == frames[entry.place]
    _ = groups.add_member(id, entry.place, 0)
  }

  expect recalled == [38, 39]
  expect groups.all.count(group => group.key != not_stored) == 4 + 3
}

test "signatures with the same hash stay apart, as the table wraps around and grows" {
  expect_kept_apart(signatures_of(List.filled_by(50, size => List.filled(size, u32(7)))))
}

test "signatures with the same hash stay apart if they differ in any one frame" {
  size = each(1, 15, 16, 17, 32, 33, 48, 49, 64, 65)
  expect_kept_apart(
    signatures_of(List.filled_by(size + 1, odd => List.filled_by(size, at => u32(Int(at == odd)))))
  )
}

test "an overflow stays apart from another signature with the same hash and frames" {
  (frames, is_overflow) = (List.filled(each(1, 16, 49), u32(1)), each(true, false))
  expect_kept_apart([
    Signature { frames, is_overflow },
    Signature { frames, is_overflow: not is_overflow },
  ])
}

test "in whatever order members come, the first few are among those picked" (seed: u64) {
  var rng = random.new(seed), places = List.filled_by(1 + rng.below(12), place => place)
  rng.shuffle(edit places)
  few = each(0, 1, 3)
  var members = Members(places[0])
  picked = places.filter(place => members.add(place, few))
  expect members.standing() == Standing { count: places.size, first: 0 }
  for place in 0..min(few, places.size) { expect picked.has(place) }
}

test "members that come in order are only picked while they're needed" {
  var members = Members(0)
  expect List.filled_by(9, place => place).filter(place => members.add(place, 3)) == [0, 1, 2]
}
