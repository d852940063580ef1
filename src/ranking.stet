// Finds the few groups that are shown, and their ranks, without sorting the millions that aren't.
import parallel

// What a list of leaders is ordered by. Each stands for some reports.
pub trait Ranked {
  is_ahead_of(self, other: Self) -> Bool
  report_count(self) -> Int
}

// `first` says where in the input the first report of a group or a flow is.
pub data Standing { count: Int, first: Int }

pub Standing is Ranked {
  // The larger leads. Of two that tie, it's the one that was seen first.
  inline fn is_ahead_of(self, other: Standing) -> Bool {
    @count > other.count or (@count == other.count and @first < other.first)
  }

  inline fn report_count(self) -> Int { @count }
}

pub data Entrant<S, T> { standing: S, item: T }

// Keeps the best `top` of the items that it's offered. Only one that's ahead of `bar` can be among
// them.
pub type Leaders<S: Ranked + Copy, T: Copy> {
  top: Size,
  pub readonly offered: Size = 0,
  pub readonly total: Int = 0,  // The sum of the counts that were offered.
  candidates: List<Entrant<S, T>> = [],
  bar: S? = none,
}

fn Leaders.new<S: Ranked + Copy, T: Copy>(top: Size) -> Leaders<S, T> { Leaders { top } }

pub inline fn Leaders.offer(edit self, take standing: S, take item: T) {
  @offered += 1
  @total += standing.report_count()
  if @bar is some(bar) and not standing.is_ahead_of(bar) { return }
  @candidates.push(Entrant { standing, item })
  if @candidates.size > 2 * @top + 16 { @drop_losers() }
}

fn Leaders.drop_losers(edit self) {
  @candidates.sort_with((a, b) => a.standing.is_ahead_of(b.standing))
  if @candidates.get(@top) is some(loser) { @bar = loser.standing }
  @candidates.truncate(@top)
}

// Takes over what another was offered.
fn Leaders.absorb(edit self, take other: Leaders<S, T>) {
  @offered += other.offered
  @total += other.total
  @candidates.append(other.candidates)
}

// Gathers one list of leaders from all the shards. `offer_all` is called for each, on any core.
pub fn gather<S: Ranked + Copy, T: Copy>(
  shard_count: Size,
  top: Size,
  offer_all: pure fn(u8, edit Leaders<S, T>),
) -> Leaders<S, T> {
  var lists = gather_lists<S, T>(shard_count, 1, top, (shard, edit in_shard) => {
    offer_all(shard, edit in_shard[0])
  })

  lists.remove(0)
}

// Likewise gathers several lists in one pass.
pub fn gather_lists<S: Ranked + Copy, T: Copy>(
  shard_count: Size,
  list_count: Size,
  top: Size,
  offer_all: pure fn(u8, edit [Leaders<S, T>]),
) -> List<Leaders<S, T>> {
  by_shard = parallel.filled_by(shard_count, shard => {
    var in_shard = List.filled(list_count, Leaders<S, T>.new(top))
    offer_all(u8(shard), edit in_shard)
    in_shard
  })

  var lists = List.filled(list_count, Leaders<S, T>.new(top))
  for in_shard in take by_shard {
    for at, part in take in_shard { lists[at].absorb(part) }
  }

  lists
}

// Returns the leaders, the best first.
pub fn Leaders.finish(take self) -> List<Entrant<S, T>> {
  @drop_losers()
  @candidates
}

// Finds the ranks of a few groups, once it has counted every group, those few included.
// `passed[i]` is how many were ahead of `wanted[i]`, and not of the one before it.
pub type Ranker { wanted: List<Standing>, passed: List<Int> }

pub fn Ranker.new(take wanted: List<Standing>) -> Ranker {
  wanted.sort_with((a, b) => a.is_ahead_of(b))
  wanted.dedup()
  Ranker { passed: List.filled(wanted.size, 0), wanted }
}

pub inline fn Ranker.count(edit self, standing: Standing) {
  if @wanted.last() is some(last) and standing.is_ahead_of(last) {
    @passed[@wanted.partition_point(wanted => not standing.is_ahead_of(wanted))] += 1
  }
}

// Takes over the counts of a copy that saw other groups.
pub fn Ranker.absorb(edit self, other: Ranker) {
  for at, count in other.passed { @passed[at] += count }
}

// Ranks count from 1.
pub fn Ranker.ranks(self) -> Map<Standing, Int> {
  var ranks = Map<Standing, Int>(), rank = 1
  for at, standing in @wanted {
    rank += @passed[at]
    ranks[standing] = rank
  }

  ranks
}
