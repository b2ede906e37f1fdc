import exec { FakeExec, FakeStreams, Script, Scripts }
import system { FakeLog }
import unix { FakeMachine, ProcessInfo, first_child_pid }
import ./samples { assignment_of }

with Exec, Scripts = FakeExec.new(), Net = FakeStreams.new(), Log = FakeLog.new()
with Machine = FakeMachine.new()

fn run(members: [Str], max_running: Int = 8) -> List<Ending> {
  for n, member in members {
    Machine.processes[first_child_pid + n] = ProcessInfo { name: member, parent: 1, memory: none }
  }

  jobs = members.map(member => Job { series: "A", assignment: assignment_of(7, member) })
  attend(jobs, Options { folder: "/bin", max_running, timeout: 30s })
}

fn answered(output: Str) -> Ending { :answered(output.bytes) }

test "a program is fed its assignment, and its output is collected" {
  steps: List<exec.ScriptStep> = [:read_to_end, :stdout("ann "), :stderr("hm"), :stdout("7\n")]
  Exec.register("/bin/M1", Script { steps })
  expect run(["M1"]) == [answered("ann 7\n")]
  expect Exec.stdin_of(0) == "series A\nmember M1\nassigned 7\nshort ann 6\nshort bob 4\n"
  expect Log.lines.is_empty()
}

test "programs run at the same time, up to the limit, and their outputs stay apart" {
  members = ["M1", "M2", "M3", "M4"]
  for member in members {
    Exec.register("/bin/{member}", Script { steps: [:stdout(member), :sleep(20s), :stdout("!")] })
  }

  // A program's time doesn't start until its turn does.
  (max_running, seconds) = each((1, 80), (2, 40), (4, 20))
  began = Clock.monotonic()
  expect run(members, max_running) == members.map(member => answered("{member}!"))
  expect (Clock.monotonic() - began).seconds() == seconds
}

test "a program that's too slow is killed and logged, even if it has answered" {
  steps: List<exec.ScriptStep> = [:stdout("ann 6\nbob 1\n"), :stderr("thinking\n"), :sleep(1h)]
  Exec.register("/bin/M1", Script { steps, ignores_signals: true })
  Exec.register("/bin/M2", Script { steps: [:sleep(29s), :stdout("ok")] })
  expect run(["M1", "M2"]) == [:failed("timed out after 30s"), answered("ok")]
  expect Exec.signals.has(:kill)
  expect Log.lines
    == [`warn: program failed series="A" member="M1" cause="timed out after 30s" stderr="thinking"`]
}

// Once the machine no longer has the program's own process, the rest of its script is a helper's.
test "a helper has a second from its program's end, but no time beyond the limit" {
  (ends_at, killed_at) = each((50ms, 1050ms), (10s, 11s), (29.5s, 30s))
  Exec.register("/bin/M1", Script { steps: [:sleep(1h)] })
  _ = tasks.all(
    () => run(["M1"]),
    () => {
      _ = tasks.sleep(ends_at)
      Machine.process.answer_next(:failed(:missing))
      _ = tasks.sleep(killed_at - ends_at - 1ms)
      expect Exec.signals.is_empty()
      _ = tasks.sleep(110ms)
      expect Exec.signals.has(:kill)
    },
  )
}

test "a program gets 20 ms back each time that it fills its pipe, and none for a trickle" {
  (size, ending) =
    each((40_000, answered("x".repeat(40_000))), (1000, :failed("timed out after 30s")))
  Exec.register("/bin/M1", Script { steps: [:stdout("x".repeat(size)), :sleep(30s + 15ms)] })
  expect run(["M1"]) == [ending]
}

test "a program that crashes has failed, even if it has answered" {
  Exec.register("/bin/M1", Script { steps: [:stdout("ann 6\nbob 1\n")], code: 3 })
  expect run(["M1"]) == [:failed("crashed with exit code 3")]
}

test "a program that writes too much is stopped at once" {
  Exec.register("/bin/M1", Script { steps: [:stdout("\n".repeat(70_000)), :sleep(1h)] })
  began = Clock.monotonic()
  expect run(["M1"]) == [:failed("output rejected: it's too long")]
  expect Clock.monotonic() - began < 1s
}

// The limit is 64 KiB, and 256 bytes and the name for each of ann and bob.
test "output is kept up to its limit, and not a byte more" {
  most = "\n".repeat(65_536 + 2 * 259)
  Exec.register("/bin/M1", Script { steps: [:stdout(most)] })
  Exec.register("/bin/M2", Script { steps: [:stdout(most), :sleep(1s), :stdout("\n")] })
  expect run(["M1", "M2"]) == [answered(most), :failed("output rejected: it's too long")]
}

test "only the last 500 bytes of a failed program's standard error are logged" {
  steps: List<exec.ScriptStep> = [:stderr("x".repeat(600)), :sleep(1s), :stderr("the end")]
  Exec.register("/bin/M1", Script { steps, code: 1 })
  _ = run(["M1"])
  expect Log.lines.size == 1 and Log.lines[0].ends_with(" stderr=\"{"x".repeat(493)}the end\"")
}

type Behavior = answers | crashes | hangs | floods | is_missing
type Seconds = Int where 0 <= it < 30
type Plan = List<(Behavior, Seconds)> where it.size <= 8
type MaxRunning = Int where 1 <= it <= 4
type StalledStarts = Int where 0 <= it <= 2

// The proofs take it from here: they trust that each ending is its own job's.
test "each job gets its own program's ending, in whatever order they end" (
  plan: Plan,
  max_running: MaxRunning,
  stalled_starts: StalledStarts,
) {
  if not plan.is_empty() {
    for _ in 0..stalled_starts { Exec.spawn.answer_next(:timed_out) }
  }

  members = List.filled_by(plan.size, index => "M{index}")
  var expected = List<Ending>()
  for index, (behavior, seconds) in plan {
    path = "/bin/{members[index]}"
    steps: List<exec.ScriptStep> = [
      :read_until("member {members[index]}\n"),
      :stdout("from "),
      :sleep(Duration.from_seconds(seconds)),
      :stdout("{index}"),
    ]

    match behavior {
      :answers => Exec.register(path, Script { steps })
      :crashes => Exec.register(path, Script { steps, code: index + 1 })
      :hangs => Exec.register(path, Script { steps: steps + [:sleep(31s)] })
      :floods => Exec.register(path, Script { steps: steps + [:stdout("y".repeat(70_000))] })
      :is_missing => {}
    }

    expected.push(match behavior {
      :answers => answered("from {index}")
      :crashes => :failed("crashed with exit code {index + 1}")
      :hangs => :failed("timed out after 30s")
      :floods => :failed("output rejected: it's too long")
      :is_missing => :incomplete("its program can't be started: no such file or folder")
    })
  }

  expect run(members.map(member => member[..]), max_running) == expected
  expect Log.lines.size == expected.count(ending => ending is :failed(_))
  for index, ending in expected {
    if ending is :failed(cause) {
      expect Log.lines.any(line => line.contains("member=\"M{index}\" cause=\"{cause}\""))
    }
  }
}

test "a program that can't be started isn't blamed" {
  Exec.register("/bin/M2", Script { runnable: false })
  expect run(["M1", "M2"]) == [
    :incomplete("its program can't be started: no such file or folder"),
    :incomplete("its program can't be started: the file is there, so check its #! line"),
  ]
}

// A start has 30 seconds by the wall clock, and this is how it ends if a stall uses them up.
test "a program keeps its answer if the runner is stalled while starting it" {
  Exec.register("/bin/M1", Script { steps: [:stdout("ok")] })
  Exec.spawn.answer_next(:timed_out)
  expect run(["M1"]) == [answered("ok")]
}

test "a start that's busy three times isn't tried again" {
  Exec.register("/bin/M1", Script { steps: [:stdout("ok")] })
  for _ in 0..3 { Exec.spawn.answer_next(:timed_out) }
  expect run(["M1"]) == [:incomplete("its program can't be started: it's busy")]
}

test "a cancel keeps the answers so far, and blames nobody" {
  Exec.register("/bin/M1", Script { steps: [:sleep(10s), :stdout("ok")] })
  endings = tasks.cancel_when(() => run(["M1", "M1", "M1"], 1), () => { _ = tasks.sleep(15s) })
  interrupted = Ending.incomplete("the run was interrupted")
  expect endings == [answered("ok"), interrupted, interrupted]
  expect Exec.calls.size == 2
}
