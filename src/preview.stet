// Works out how a change of rules would merge or split groups.
//
// Reports are tallied by both of their signatures at once. A group of that tally is a *flow*: all
// the reports that go from one old group to one new group.
import ./reports { Frame }
import ./rows { Buffer }
import ./tally { GroupId, Tally }

// The groups under one set of rules. For each flow, `group_of_flow` has the group at this end.
pub data Side { groups: Tally, group_of_flow: List<GroupId> = [] }

pub data Preview { flows: Tally, before: Side, after: Side }

// A group with several flows, largest first: a new one that's a merge, or an old one that splits.
pub data Change { group: GroupId, flows: List<GroupId> }

// Makes the two signatures that lie end to end in `key` into the key of their flow.
pub fn finish_key(edit key: Buffer, old_signature_size: Size) {
  key.extend([u32(old_signature_size)])
}

fn signatures_in(key: [Frame]) -> ([Frame], [Frame]) {
  end = key.size - 1
  old_size = Int(key[end])
  (key[..old_size], key[old_size..end])
}

// Flows are numbered in the order of their first reports, so each side's groups are too, and they
// rank just as they would in a run with that side's rules alone.
pub fn Preview.new(take flows: Tally, seed: u64) -> Preview {
  var before = Side { groups: Tally(seed, 0) }, after = Side { groups: Tally(seed, 0) }
  for flow in 0..flows.group_count() {
    (old_signature, new_signature) = signatures_in(flows.key(u32(flow)))
    before.add_flow(old_signature, flows.count(u32(flow)))
    after.add_flow(new_signature, flows.count(u32(flow)))
  }

  Preview { flows, before, after }
}

fn Side.add_flow(edit self, signature: [Frame], count: Int) {
  @group_of_flow.push(@groups.add_count(signature, count))
}

// Whether the flow has all the reports of its group on this side.
fn Side.is_whole(self, flows: Tally, flow: GroupId) -> Bool {
  flows.count(flow) == @groups.count(@group_of_flow[flow])
}

// Returns the groups of this side that have more than one flow, in the order of their ranks.
pub fn Side.changes(self, flows: Tally) -> List<Change> {
  var flows_by_group = Map<GroupId, List<GroupId>>()
  for flow in flows.ranking() {
    if not @is_whole(flows, flow) {
      flows_by_group.get_or_insert(@group_of_flow[flow], []).push(flow)
    }
  }

  @groups.ranking()
    .filter_map(group => Change { group, flows: try flows_by_group.swap_remove(group) })
}

// Counts the groups that keep exactly their reports, even if their signature changes.
pub fn Preview.unchanged_count(self) -> Int {
  var count = 0
  for flow in 0..@flows.group_count() {
    count += Int(@before.is_whole(@flows, u32(flow)) and @after.is_whole(@flows, u32(flow)))
  }

  count
}
