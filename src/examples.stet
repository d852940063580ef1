// Keeps the reports that may be shown as examples. Cores hand them in out of order, so one that's
// among its flow's first few can be displaced later. It's then *spare*.
import ./flows { Flow }
import ./groups { Members }
import ./lines { Lines, Place }

// An example other than a flow's first report.
type Later { flow: Flow, place: Place }

const later_bytes = 24

// Less than this isn't worth dropping.
const min_spare_bytes = 2048

pub type Examples {
  pub readonly few: Size,  // How many a flow needs.
  later: List<Later> = [],
  pub readonly lines: Lines = Lines(),  // From a stream, the text of each, first or later.
  added_bytes: Int = 0,  // What has been added to flows that had enough, since the last drop.
}

pub fn Examples.new(few: Size) -> Examples { Examples { few } }

pub fn Examples.byte_count(self) -> Int { later_bytes * @later.size + @lines.byte_count() }

// `earlier` is the flow's members, as they were before this one came.
pub fn Examples.add(edit self, flow: Flow, earlier: Members, place: Place, text: [u8]?) {
  bytes_before = @byte_count()
  if text is some(line) { @lines.add(place, line) }
  if place != earlier.first and (@few > 1 or text is not none) {
    @later.push(Later { flow, place: max(earlier.first, place) })
  }

  // A drop goes through all that's kept, so it waits until about half of that is spare.
  if earlier.count >= @few { @added_bytes += @byte_count() - bytes_before }
  if @added_bytes > max(@byte_count() / 2, min_spare_bytes) { @drop_spares() }
}

fn Examples.drop_spares(edit self) {
  var later = @later.take(), counts = Map<Flow, Int>(), spares = Set<Place>()
  later.sort_by_int(example => example.place)
  for example in later {
    edit count = counts.get_or_insert(example.flow, 1)
    count += 1
    if count <= @few {
      @later.push(example)
    } else if not @lines.is_empty() {
      _ = spares.add(example.place)
    }
  }

  @lines = @lines.without(spares)
  @added_bytes = 0
}

// Returns the places of the first few reports of each of these flows, given that of its first.
pub fn Examples.places(self, firsts: [(Flow, Place)]) -> Map<Flow, List<Place>> {
  var found = Map<Flow, List<Place>>()
  for (flow, first) in firsts { found[flow] = [first] }
  for example in @later {
    if edit found.get(example.flow) is some(places) { places.push(example.place) }
  }

  for _, edit places in found {
    places.sort()
    places.truncate(@few)
  }

  found
}
