// Finds the few groups that are shown, and their ranks, without sorting the millions that aren't.

// `first` says where in the input the group's first report is. `moved` is only set among merges or
// splits, and counts the reports that are outside the group's largest part.
pub data Standing { moved: Int = 0, count: Int, first: Int }

// The group that moves more leads, and then the larger. Of two that tie, it's the one that was seen
// first.
pub inline fn Standing.is_ahead_of(self, other: Standing) -> Bool {
  if @moved != other.moved { return @moved > other.moved }
  @count > other.count or (@count == other.count and @first < other.first)
}

pub data Entrant<T> { standing: Standing, item: T }

// Keeps the best `top` of the items that it's offered. Only one that's ahead of `bar` can be among
// them.
pub type Leaders<T: Copy> {
  top: Size,
  pub readonly offered: Size = 0,
  pub readonly total: Int = 0,  // The sum of the counts that were offered.
  candidates: List<Entrant<T>> = [],
  bar: Standing = Standing { count: 0, first: 0 },
}

pub fn Leaders.new<T: Copy>(top: Size) -> Leaders<T> { Leaders { top } }

pub inline fn Leaders.offer(edit self, standing: Standing, take item: T) {
  @offered += 1
  @total += standing.count
  if not standing.is_ahead_of(@bar) { return }
  @candidates.push(Entrant { standing, item })
  if @candidates.size > 2 * @top + 16 { @drop_losers() }
}

fn Leaders.drop_losers(edit self) {
  @candidates.sort_with((a, b) => a.standing.is_ahead_of(b.standing))
  if @candidates.get(@top) is some(loser) { @bar = loser.standing }
  @candidates.truncate(@top)
}

// Takes over what another was offered.
pub fn Leaders.absorb(edit self, take other: Leaders<T>) {
  @offered += other.offered
  @total += other.total
  @candidates.append(other.candidates)
}

// Returns the leaders, the best first.
pub fn Leaders.finish(take self) -> List<Entrant<T>> {
  @drop_losers()
  @candidates
}

// Finds the ranks of a few groups, once it has counted every group, those few included.
// `passed[i]` is how many were ahead of `wanted[i]`, and not of the one before it.
pub type Ranker { wanted: List<Standing>, passed: List<Int> }

pub fn Ranker.new(take wanted: List<Standing>) -> Ranker {
  wanted.sort_with((a, b) => a.is_ahead_of(b))
  wanted.dedup()
  Ranker { passed: List.filled(wanted.size, 0), wanted }
}

pub inline fn Ranker.count(edit self, standing: Standing) {
  if @wanted.last() is some(last) and standing.is_ahead_of(last) {
    @passed[@wanted.partition_point(wanted => not standing.is_ahead_of(wanted))] += 1
  }
}

// Takes over the counts of a copy that saw other groups.
pub fn Ranker.absorb(edit self, other: Ranker) {
  for at, count in other.passed { @passed[at] += count }
}

// Ranks count from 1.
pub fn Ranker.ranks(self) -> Map<Standing, Int> {
  var ranks = Map<Standing, Int>(), rank = 1
  for at, standing in @wanted {
    rank += @passed[at]
    ranks[standing] = rank
  }

  ranks
}
