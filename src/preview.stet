// Works out how a change of rules would merge or split groups, from the flows between them.
import parallel
import ./flows { Address, Side }
import ./input { Tally }
import ./listing { Change, Changes, Parts, Preview }
import ./ranking { Entrant, Leaders }
import ./results { FlowAddress, standing_of }
import ./shards { Shard }

pub fn preview(tally: Tally, top: Size) -> Preview {
  claim if succeeds { result.report_count == tally.report_count }

  shards = tally.shards
  surveys = parallel.filled_by(shards.size, shard => survey(shards, u8(shard)))
  report_count = surveys.sum(each_survey => each_survey.report_count)
  tally.check_total(report_count)
  tally.check_total(surveys.sum(each_survey => each_survey.new_report_count))

  var is_merge = shards.map(shard => List.filled(shard.new_groups.all.size, true))
  for each_survey in surveys {
    for group in each_survey.unmerged { is_merge[group.shard][group.id] = false }
  }

  var merges = Leaders<Address>.new(top), splits = Leaders<Address>.new(top)
  for shard, marks in is_merge {
    for id, is_marked in marks {
      group = Address { shard: u8(shard), id: u32(id) }
      if is_marked { merges.offer(standing_of(shards, :after, group), group) }
    }

    for group in surveys[shard].splits { splits.offer(standing_of(shards, :before, group), group) }
  }

  Preview {
    report_count,
    old_group_count: shards.sum(shard => shard.groups.all.size),
    new_group_count: shards.sum(shard => shard.new_groups.all.size),
    unchanged_count: surveys.sum(each_survey => each_survey.unchanged_count),
    merges: changes(tally, :after, :before, merges, top),
    splits: changes(tally, :before, :after, splits, top),
  }
}

// What the flows of one shard show. A new group is `unmerged` if one flow has all its reports. An
// unchanged one keeps exactly its reports, even if its signature changes.
type Survey {
  report_count: Int = 0,
  new_report_count: Int,  // Those in the shard's new groups, wherever their flows are.
  unchanged_count: Int = 0,
  unmerged: List<Address> = [],
  splits: List<Address> = [],
}

fn survey(shards: [Shard], shard: u8) -> Survey {
  var found = Survey {
    new_report_count: shards[shard].new_groups.all.sum(group => group.members.count),
  }

  groups = shards[shard].groups.all
  shards[shard].for_each_flow((flow, members) => {
    found.report_count += members.count
    source = groups[flow.source].members
    if members.count == standing_of(shards, :after, flow.target.address()).count {
      found.unmerged.push(flow.target.address())
      found.unchanged_count += Int(members.count == source.count)
    }

    // Only one of a group's flows has its first report.
    if members.count < source.count and members.first == source.first {
      found.splits.push(Address { shard, id: flow.source })
    }
  })

  found
}

// Lists the leading groups of the side `own`, each with its largest flows.
fn changes(
  tally: Tally,
  own: Side,
  other: Side,
  take leaders: Leaders<Address>,
  top: Size,
) -> Changes {
  shards = tally.shards
  count = leaders.offered
  groups = leaders.finish().map(leader => leader.item)
  if groups.is_empty() { return Changes { count, shown: [] } }

  var totals = List<(Int, Int)>(), flows = List<Entrant<FlowAddress>>()
  for group_flows in take flows_of(shards, own, groups, top) {
    totals.push((group_flows.total, group_flows.offered))
    flows.append(group_flows.finish())
  }

  own_ranks = results.ranks_of(shards, own, groups)
  other_ranks = results.ranks_of(shards, other, flows.map(flow => flow.item.group(other)))
  var parts = results.parts(tally, other, flows, other_ranks), shown = List<Change>()
  var own_groups = results.shown_groups(tally, own, groups, own_ranks)
  while own_groups.pop() is some(group) {
    (total, part_count) = totals[own_groups.size]
    largest = parts.split_off(parts.size - min(part_count, top))
    shown.push(Change { parts: Parts { count: total, part_count, shown: largest }, group })
  }

  shown.reverse()
  Changes { count, shown }
}

// Returns the leading flows of each of these groups, which are sorted by rank.
fn flows_of(
  shards: [Shard],
  side: Side,
  groups: [Address],
  top: Size,
) -> List<Leaders<FlowAddress>> {
  positions = Map.of_pairs(List.filled_by(groups.size, at => (groups[at], at)))
  smallest = standing_of(shards, side, groups[groups.size - 1]).count
  by_shard = parallel.filled_by(shards.size, shard => {
    var found = List.filled(groups.size, Leaders<FlowAddress>.new(top))
    shards[shard].for_each_flow((flow, members) => {
      address = FlowAddress { shard: u8(shard), flow }
      group = address.group(side)
      if standing_of(shards, side, group).count >= smallest and positions.get(group) is some(at) {
        found[at].offer(members.standing(), address)
      }
    })

    found
  })

  var found = List.filled(groups.size, Leaders<FlowAddress>.new(top))
  for in_shard in take by_shard {
    for at, part in take in_shard { found[at].absorb(part) }
  }

  found
}
