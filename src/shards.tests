import random
import sim
import ./jobs { Settings }
import ./queues { push_report }
import ./reports { Frame }
import ./rules

fn stream_job(max_examples: Size) -> Job {
  Job { settings: Settings(rules.defaults(), none, max_examples), file: none }
}

// Its signature is the one frame `group`.
type Report { group: Frame, target: Target = Target {}, place: Place, has_text: Bool = true }

fn queue_of(reports: [Report]) -> Queue {
  var queue = Queue()
  for report in reports {
    Report { group, target, place, has_text } = report
    push_report(edit queue, Signature { frames: [group] }, group, place, target, has_text)
  }

  queue
}

// The second half is a piece that another core got through sooner.
test "a burst of one crash doesn't leave its reports in memory" {
  job = stream_job(3)
  var shard = Shard(0, job)
  for place in 5000..10_000 { shard.add(queue_of([Report { group: 7, place }]), job) }
  for place in 0..5000 { shard.add(queue_of([Report { group: 7, place }]), job) }
  flow = Flow { source: 0, target: Target {} }
  expect shard.examples_of([flow]).get(flow) == [0, 1, 2]
  expect shard.examples.byte_count() < 10_000
}

// There are at most 36 examples to keep, which take less than 2 KB.
test "in whatever order pieces come, a shard keeps each flow's first reports, and little else" (
  is_preview: Bool,
  has_text: Bool,
  seed: u64,
) {
  var rng = random.new(seed)
  (job, group_count) = (stream_job(rng.below(5)), 1 + rng.below(3))
  reports = List.filled_by(2000, place => Report {
    group: u32(rng.below(group_count)),
    target: if is_preview { Target { kind: :changed, id: u32(rng.below(3)) } } else { Target {} },
    place,
    has_text,
  })

  var pieces = reports.chunks(1 + rng.below(1000)).list(), shard = Shard(0, job)
  rng.shuffle(edit pieces)
  for piece in pieces {
    for report in piece {
      shard.add(queue_of([report]), job)
      expect shard.examples.byte_count() < 10_000
    }
  }

  var texts = Map<Place, List<u8>>()
  shard.examples.lines.for_each((place, text) => { texts[place] = text })
  shard.for_each_flow((flow, _) => {
    signature = shard.groups.signature(flow.source, _ => panic("it's stored"))
    expected = reports
      .filter(report => [report.group] == signature.frames and report.target == flow.target)
      .map(report => report.place)
      .first_items(job.settings.max_examples)
    expect shard.examples_of([flow]).get(flow) is some(places) and places == expected
    for place in expected {
      expect not has_text or texts.get(place) is some(text) and text == "line {place}"
    }
  })
}

// One report for each pair of ten old groups and ten new ones, as a worker would queue them.
fn reports_of_pairs(side: Side, round: Int) -> List<Report> {
  List.filled_by(100, pair => Report {
    group: u32(if side is :before { pair / 10 } else { pair % 10 }),
    target: Target { kind: :changed, id: u32(pair % 10) },
    place: 100 * round + pair,
  })
}

test "once each pair of groups has its examples, more of its reports take no memory" {
  job = stream_job(each(0, 1, 3))
  var shard = Shard(0, job)
  for round in 0..50 {
    var arrivals = queue_of(reports_of_pairs(:after, round))
    reports = queue_of(reports_of_pairs(:before, round))
    allocated = sim.bytes_allocated(() => {
      shard.add_arrivals(edit arrivals, job)
      shard.add(reports, job)
    })

    if round == 0 { expect allocated > 0 }
    if round >= 3 { expect allocated == 0 }
  }

  expect shard.split_flows.size == 100
    and shard.groups.all.sum(group => group.members.count) == 5000
}
