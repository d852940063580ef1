import ./jobs { Settings }
import ./rows { Buffer }
import ./rules

fn stream_job(max_examples: Size) -> Job {
  Job { settings: Settings(rules.defaults(), none, max_examples), file: none }
}

// Its signature is the one frame `group`.
fn Shard.add_report(edit self, group: Frame, place: Place, job: Job) {
  var source = Buffer {}, queue = Queue()
  source.extend([group])
  queue.push(source.slots, Entry { hash: group, size: 1, start: rows.margin, place })
  queue.lines.add(place, "{place}: {group}")
  @add(queue, job)
}

fn Shard.example_bytes(self) -> Int { 24 * @later_examples.size + @lines.byte_count() }

// The second half is a piece that another core got through sooner.
test "a burst of one crash doesn't leave its reports in memory" {
  job = stream_job(3)
  var shard = Shard(0, job)
  for place in 5000..10_000 { shard.add_report(7, place, job) }
  for place in 0..5000 { shard.add_report(7, place, job) }
  flow = Flow { source: 0, target: Target {} }
  expect shard.examples_of([flow]).get(flow) == [0, 1, 2]
  expect shard.example_bytes() < 10_000
}
