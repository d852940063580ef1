import random

// Ties in size are common, and the groups come in no order.
fn any_standings(seed: u64) -> List<Standing> {
  var rng = random.new(seed)
  var standings =
    List.filled_by(rng.below(120), first => Standing { count: 1 + rng.below(4), first })
  rng.shuffle(edit standings)
  standings
}

fn ranked(standings: [Standing]) -> List<Standing> {
  standings.sorted_by(standing => (-standing.count, standing.first))
}

test "the leaders of two shards are the front of a full sort" (seed: u64) {
  standings = any_standings(seed)
  top = each(0, 1, 5, 1000)
  whole = gather<Standing, Int>(2, top, (shard, edit leaders) => {
    for at, standing in standings {
      if at % 2 == shard { leaders.offer(standing, standing.first) }
    }
  })

  expect whole.offered == standings.size
  expect whole.total == standings.sum(standing => standing.count)
  expect whole.finish().map(leader => leader.item)
    == ranked(standings).first_items(top).map(standing => standing.first)
}

test "a rank is a position in a full sort" (seed: u64) {
  standings = any_standings(seed)
  wanted = standings.first_items(each(0, 1, 9)).repeat(2)
  var ranker = Ranker(wanted), other = Ranker(wanted)
  for at, standing in standings {
    if at % 2 == 0 { ranker.count(standing) } else { other.count(standing) }
  }

  ranker.absorb(other)
  ranks = ranker.ranks()
  for standing in wanted {
    expect ranks.get(standing) == ranked(standings).find(standing).map(at => at + 1)
  }
}
