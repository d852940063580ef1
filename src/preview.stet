// Works out how a change of rules would merge or split groups.
//
// Reports are tallied by both of their signatures at once. A group of that tally is a *flow*: all
// the reports that go from one old group to one new group.
import ./listing
import ./ranking { Leaders, Ranker, Standing }
import ./reports { Frame }
import ./rows { Buffer }
import ./tally { GroupId, Tally }

// The groups under one set of rules. For each flow, `group_of_flow` has the group at this end.
pub data Side { groups: Tally, group_of_flow: List<GroupId> = [] }

pub data Preview { flows: Tally, before: Side, after: Side }

// Makes the two signatures that lie end to end in `key` into the key of their flow.
pub fn finish_key(edit key: Buffer, old_signature_size: Size) {
  key.extend([u32(old_signature_size)])
}

fn signatures_in(key: [Frame]) -> ([Frame], [Frame]) {
  end = key.size - 1
  old_size = Int(key[end])
  (key[..old_size], key[old_size..end])
}

// Flows are numbered in the order of their first reports, so each side's groups are too, and they
// rank just as they would in a run with that side's rules alone.
pub fn Preview.new(take flows: Tally, seed: u64) -> Preview {
  var before = Side { groups: Tally(seed, 0) }, after = Side { groups: Tally(seed, 0) }
  for flow in 0..flows.group_count() {
    (old_signature, new_signature) = signatures_in(flows.key(u32(flow)))
    before.add_flow(old_signature, flows.count(u32(flow)))
    after.add_flow(new_signature, flows.count(u32(flow)))
  }

  Preview { flows, before, after }
}

fn Side.add_flow(edit self, signature: [Frame], count: Int) {
  @group_of_flow.push(@groups.add_count(signature, count))
}

// Whether the flow has all the reports of its group on this side.
fn Side.is_whole(self, flows: Tally, flow: GroupId) -> Bool {
  flows.count(flow) == @groups.count(@group_of_flow[flow])
}

fn Side.ranks(self, wanted: [GroupId]) -> Map<Standing, Int> {
  var ranker = Ranker(wanted.map(id => @groups.standing(id)))
  for id in 0..@groups.group_count() { ranker.count(@groups.standing(u32(id))) }
  ranker.ranks()
}

fn Side.shown(self, id: GroupId, ranks: Map<Standing, Int>) -> listing.Group {
  rank = ranks.get(@groups.standing(id)) else panic("every group that's shown was ranked")
  listing.Group { rank, count: @groups.count(id), signature: @groups.key(id) }
}

// Lists the largest groups of this side that have more than one flow.
fn Side.changes(self, other: Side, flows: Tally, top: Size) -> listing.Changes {
  var flows_by_group = Map<GroupId, Leaders<GroupId>>(), leaders = Leaders<GroupId>.new(top)
  for at, group in @group_of_flow {
    if @is_whole(flows, u32(at)) { continue }
    flows_by_group.get_or_insert(group, Leaders.new(top)).offer(flows.standing(u32(at)), u32(at))
  }

  for group, _ in flows_by_group { leaders.offer(@groups.standing(group), group) }
  changed = leaders.finish().map(leader => {
    parts = flows_by_group.get(leader.item) else panic("a leader has flows")
    (leader.item, parts.offered, parts.finish().map(part => part.item))
  })

  own_ranks = @ranks(changed.map(change => change.0))
  other_ranks = other.ranks(changed.flat_map(change => change.2.map(id => other.group_of_flow[id])))
  shown = changed.map(((id, part_count, largest)) => {
    parts = largest.map(flow => listing.Part {
      group: other.shown(other.group_of_flow[flow], other_ranks),
      count: flows.count(flow),
      examples: flows.shown_examples(flow),
    })

    listing.Change {
      group: @shown(id, own_ranks),
      parts: listing.Parts { count: @groups.count(id), part_count, shown: parts },
    }
  })

  listing.Changes { count: flows_by_group.size, shown }
}

pub fn Preview.listing(self, top: Size) -> listing.Preview {
  listing.Preview {
    report_count: @flows.report_count,
    old_group_count: @before.groups.group_count(),
    new_group_count: @after.groups.group_count(),
    unchanged_count: @unchanged_count(),
    merges: @after.changes(@before, @flows, top),
    splits: @before.changes(@after, @flows, top),
  }
}

// Counts the groups that keep exactly their reports, even if their signature changes.
fn Preview.unchanged_count(self) -> Int {
  var count = 0
  for flow in 0..@flows.group_count() {
    count += Int(@before.is_whole(@flows, u32(flow)) and @after.is_whole(@flows, u32(flow)))
  }

  count
}
