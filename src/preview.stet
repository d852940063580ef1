// Works out how a change of rules would merge or split groups, from the flows between them.
import parallel
import ./flows { Address, Side }
import ./input { Tally }
import ./listing { Change, Changes, Parts, Preview }
import ./ranking { Entrant, Leaders, Ranked, Standing }
import ./results { FlowAddress, standing_of }
import ./shards { Shard }

pub fn preview(tally: Tally, top: Size) -> Preview {
  claim if succeeds { result.report_count == tally.report_count }

  shards = tally.shards
  surveys = parallel.filled_by(shards.size, shard => survey(shards, u8(shard)))
  report_count = surveys.sum(each_survey => each_survey.report_count)
  tally.check_total(report_count)
  tally.check_total(surveys.sum(each_survey => each_survey.new_report_count))

  largest = parallel.map(Side.all, side => largest_flows(shards, side))
  merges = leading_changes(shards, :after, largest[Int(Side.after)], top)
  splits = leading_changes(shards, :before, largest[Int(Side.before)], top)

  Preview {
    report_count,
    old_group_count: shards.sum(shard => shard.groups.all.size),
    new_group_count: shards.sum(shard => shard.new_groups.all.size),
    unchanged_count: surveys.sum(each_survey => each_survey.unchanged_count),
    merges: changes(tally, :after, :before, merges, top),
    splits: changes(tally, :before, :after, splits, top),
  }
}

// What the flows of one shard show. An unchanged group keeps exactly its reports, even if its
// signature changes.
type Survey {
  report_count: Int = 0,
  new_report_count: Int,  // Those in the shard's new groups, wherever their flows are.
  unchanged_count: Int = 0,
}

fn survey(shards: [Shard], shard: u8) -> Survey {
  var found = Survey {
    new_report_count: shards[shard].new_groups.all.sum(group => group.members.count),
  }

  groups = shards[shard].groups.all
  shards[shard].for_each_flow((flow, members) => {
    found.report_count += members.count
    if members.count == groups[flow.source].members.count {
      target = standing_of(shards, :after, flow.target.address())
      found.unchanged_count += Int(members.count == target.count)
    }
  })

  found
}

// Returns the size of each group's largest flow, by shard. Every group has a flow of at least one
// report. Most flows of a large preview have no more, and passing over them saves time.
fn largest_flows(shards: [Shard], side: Side) -> List<List<Int>> {
  var found = shards.map(shard => List.filled(shard.groups_of(side).all.size, 1))
  for index, shard in shards {
    shard.for_each_flow((flow, members) => if members.count > 1 {
      group = FlowAddress { shard: u8(index), flow }.group(side)
      edit largest = found[group.shard][group.id]
      largest = max(largest, members.count)
    })
  }

  found
}

// A merge or a split has `moved` the reports that are outside its group's largest part.
data ChangeStanding { moved: Int, group: Standing }

ChangeStanding is Ranked {
  // The one that moves more leads. Those that tie are in their groups' order.
  inline fn is_ahead_of(self, other: ChangeStanding) -> Bool {
    if @moved == other.moved { @group.is_ahead_of(other.group) } else { @moved > other.moved }
  }

  inline fn report_count(self) -> Int { @group.count }
}

// Ranks the groups that no one flow fills: new ones that merge, or old ones that split.
fn leading_changes(
  shards: [Shard],
  side: Side,
  largest: [List<Int>],
  top: Size,
) -> Leaders<ChangeStanding, Address> {
  ranking.gather<ChangeStanding, Address>(shards.size, top, (shard, edit leaders) => {
    for id, group in shards[shard].groups_of(side).all {
      moved = group.members.count - largest[shard][id]
      if moved == 0 { continue }
      standing = ChangeStanding { moved, group: group.members.standing() }
      leaders.offer(standing, Address { shard, id: u32(id) })
    }
  })
}

// Lists the leading groups of the side `own`, each with its largest flows.
fn changes(
  tally: Tally,
  own: Side,
  other: Side,
  take leaders: Leaders<ChangeStanding, Address>,
  top: Size,
) -> Changes {
  shards = tally.shards
  count = leaders.offered
  groups = leaders.finish().map(leader => leader.item)
  if groups.is_empty() { return Changes { count, shown: [] } }

  var totals = List<(Int, Int)>(), flows = List<Entrant<Standing, FlowAddress>>()
  for group_flows in take flows_of(shards, own, groups, top) {
    totals.push((group_flows.total, group_flows.offered))
    flows.append(group_flows.finish())
  }

  own_ranks = results.ranks_of(shards, own, groups)
  other_ranks = results.ranks_of(shards, other, flows.map(flow => flow.item.group(other)))

  // The parts of all the groups are worked out in one pass, and each group takes its own in turn.
  var parts = Deque.of(results.parts(tally, other, flows, other_ranks)), shown = List<Change>()
  for at, group in take results.shown_groups(tally, own, groups, own_ranks) {
    (total, part_count) = totals[at]
    largest = List.filled_by(min(part_count, top), _ => {
      parts.pop_front() else panic("each leading flow has a part")
    })

    shown.push(Change { parts: Parts { count: total, part_count, shown: largest }, group })
  }

  Changes { count, shown }
}

// Returns the leading flows of each of these groups.
fn flows_of(
  shards: [Shard],
  side: Side,
  groups: [Address],
  top: Size,
) -> List<Leaders<Standing, FlowAddress>> {
  positions = Map.of_pairs(List.filled_by(groups.size, at => (groups[at], at)))
  smallest = groups.map(group => standing_of(shards, side, group).count).min() else return []
  ranking.gather_lists<Standing, FlowAddress>(
    shards.size,
    groups.size,
    top,
    (shard, edit lists) => {
      shards[shard].for_each_flow((flow, members) => {
        address = FlowAddress { shard, flow }
        group = address.group(side)
        if standing_of(shards, side, group).count >= smallest and positions.get(group) is some(at) {
          lists[at].offer(members.standing(), address)
        }
      })
    },
  )
}
