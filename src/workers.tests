import io
import system { FakeDisk }
import ./files { ReportFile }
import ./rule_files

// A worker that held this much for one group would be holding the input itself.
const too_many_frames = 1 << 20

fn stream_job(new_rules: Rules?) -> Job {
  Job {
    settings: Settings { ..Settings(rules.defaults(), new_rules, 0), shard_count: 1 },
    file: none,
  }
}

fn Worker.add_text(edit self, text: Str, job: Job) {
  _ = @add_lines(text + " ".repeat(scanner.padding), Progress {}, none, job)
}

fn Worker.waiting_frames(self) -> Int {
  @queues.sum(queues => queues.reports.frames.end + queues.departures.frames.end)
}

fn line_of_depth(depth: Size) -> Text { List.filled_by(depth, at => "{at % 10}").join(" ") + "\n" }

fn counted_reports(job: Job) -> Int {
  finish(job).sum(shard => shard.groups.all.sum(group => group.members.count))
}

test "a few deep stacks don't pile up in a queue" {
  set_time_limit(120s)
  job = stream_job(none)
  line = line_of_depth(100_000)
  with Shelf = Depot(job) {
    with_worker(job.settings, (edit worker) => {
      for _ in 0..11 { worker.add_text(line, job) }
      expect worker.waiting_frames() < too_many_frames
    })

    expect counted_reports(job) == 11
  }
}

test "many stacks don't pile up in a queue while another core has their shard" {
  set_time_limit(120s)
  job = stream_job(none)
  text = line_of_depth(100).repeat(1000)
  with Shelf = Depot(job) {
    var busy = Shelf.take_shard(0)
    _ = tasks.all(
      () => {
        _ = tasks.sleep(10ms)
        Shelf.put_shard(0, busy.take() else panic("it was free"))
      },
      () => with_worker(job.settings, (edit worker) => {
        for _ in 0..11 { worker.add_text(text, job) }
        expect worker.waiting_frames() < too_many_frames
      }),
    )

    expect counted_reports(job) == 11_000
  }
}

// The file no longer has the text that the worker read from it.
test "a repeat of a rewritten report fails, and the shard comes back for any core that's waiting"
    with Fs, Disk, FileInfo, FileControl = FakeDisk.new() {
  io.save("stacks", each("xxx\nxxx\n", "3 4\n1 2\n"))
  new_rules = each(none, some(rule_files.parse("ignore 2")))
  job = Job {
    settings: Settings { ..stream_job(new_rules).settings, queue_size: 1, trial_groups: 0 },
    file: ReportFile { file: io.open("stacks"), size: 8, piece_bytes: 8 },
  }

  with Shelf = Depot(job) {
    var worker = Worker(job.settings)
    text = "1 2\n1 2\n" + " ".repeat(scanner.padding)
    expect worker.add_lines(text, Progress {}, 0, job) fails io.Error { reason: :changed, .. }
    expect Shelf.take_shard(0) is not none
  }
}
