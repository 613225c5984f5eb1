import system { FakeDisk }
import ./plan { Pin }

with Fs, Disk, FileInfo, FileControl = FakeDisk.new()

const small_plan = Plan {
  pins: [
    Pin { name: "A", max_volts: 500, levels: [500], polarities: [:positive, :negative], count: 1 },
  ],
}

const address: Address = "http://gun"
const sent = Pending { shot: "s1", is_acknowledged: false }

test "each change is saved" {
  var run = create("run", small_plan, address)
  run.set_pending(sent)
  expect load("run") == State { progress: Progress.new(small_plan), pending: sent, address }

  run.record(:not_fired)
  expect load("run") == State { progress: Progress.new(small_plan), pending: none, address }

  run.set_pending(sent)
  run.record(:fired(:glitched))
  expect load("run") == run.state and run.state.progress.next()?.polarity == :negative
}

test "a change that can't be saved isn't made" {
  var run = create("run", small_plan, address)
  run.set_pending(sent)
  Fs.free_bytes = 0
  expect run.record(:fired(:passed)) fails io.Error { reason: :full, .. }
  expect run.settle(:fired(:passed)) fails io.Error { reason: :full, .. }
  expect run.state == State { progress: Progress.new(small_plan), pending: sent, address }
}

test "a new run never replaces an earlier one" {
  _ = create("run", small_plan, address)
  expect create("run", small_plan, address) fails CannotOpen { .. }
}

test "counts that the plan couldn't have led to are refused" {
  var run = create("run", small_plan, address)
  run.set_pending(sent)
  run.record(:fired(:passed))

  (right, wrong) =
    each((`"passed":1`, `"passed":2`), (`"polarity":"positive"`, `"polarity":"negative"`))
  io.save("run/run.json", io.read("run/run.json").replace(right, wrong))
  expect load("run") fails CannotOpen { .. }
}
