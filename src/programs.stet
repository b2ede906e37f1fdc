// Runs the members' programs, several at a time, each with a time limit.
//
// Nothing slow belongs in this loop, since the programs may be waiting for it to feed or read them.
import children { Children }
import exec
import logging
import tasks
import ./positions { Assignment }
import ./protocol

pub data Options { folder: Path, max_running: Int, timeout: Duration }

// One run of a member's program.
pub data Job { series: Text, assignment: Assignment }

pub type Ending =
  | answered(output: List<u8>)
  | failed(cause: Text)       // the member's fault
  | incomplete(reason: Text)  // perhaps the clearing house's

// How much of the end of a program's standard error is kept for the log.
const error_bytes = 500

// How long the processes that a program started may outlast it. One such as tee may still have its
// answer.
const helper_time = 1s

// The loop comes round at least this often, unless the runner is stalled.
const longest_wait = 100ms

// Measures the time that the runner has spent attending to its programs. It leaves out a stall, as
// when the runner is suspended or nobody reads its log, which a member mustn't be timed out for.
type Stopwatch { elapsed: Duration = 0s, updated_at: MonotonicTime }

fn Stopwatch.update(edit self) {
  now = Clock.monotonic()
  @elapsed += min(now - @updated_at, longest_wait * 2)
  @updated_at = now
}

// What a running program has written so far.
type Written { room: Int, output: List<u8> = [], errors: List<u8> = [], is_too_long: Bool = false }

// A shutdown's signal may end a program before it reaches the runner, and that's not a crash. So an
// ending only counts once the runner has gone this long without being canceled.
const confirm_after = 500ms

type Unconfirmed { index: Int, ending: Ending, counts_at: Duration }

type Runner {
  jobs: [Job],
  options: Options,
  stopwatch: Stopwatch,
  processes: Children<Int>,  // These and the two maps are keyed by the job's index.
  running: Map<Int, Written> = Map(),
  deadlines: Map<Int, Duration> = Map(),  // by the stopwatch, for those that still have time
  unconfirmed: Deque<Unconfirmed> = Deque(),
  endings: List<Ending>,
}

// Returns how each job ended. If the task is canceled, the rest are stopped and are incomplete.
pub fn run_all(jobs: [Job], options: Options) -> List<Ending> {
  claim result.size == jobs.size

  var runner = Runner {
    jobs,
    options,
    stopwatch: Stopwatch { updated_at: Clock.monotonic() },
    processes: Children<Int>.new(max_queued_bytes: 0),  // A first send may be of any size.
    endings: List.filled(jobs.size, Ending.incomplete("the run was interrupted")),
  }

  var next = 0
  while (next < jobs.size or runner.is_busy()) and not tasks.is_canceled() {
    if next < jobs.size and runner.running.size < options.max_running {
      runner.start(next)
      next += 1

      // Starts take time, and the programs that are running mustn't wait for their input meanwhile.
      runner.wait(0s)
    } else {
      runner.wait(longest_wait)
    }

    if not tasks.is_canceled() {
      runner.handle_events()
      runner.confirm_endings()
    }
  }

  runner.processes.stop_all()
  take runner.endings
}

fn Runner.is_busy(self) -> Bool { not @running.is_empty() or not @unconfirmed.is_empty() }

fn Runner.start(edit self, index: Int) {
  job = @jobs[index]
  start_options = exec.Start {
    input: :pipe,
    output: :pipe,
    error: :pipe,
    group: :tree(helper_time),
    settings: [exec.unset("*")],
    input_permit: exec.any_input(),
  }

  // The operator chose the folder and what's in it, and a program there may be a link.
  program: Path = "{@options.folder}/{job.assignment.member}"
  started = exec.start("{program.any_links()}", start_options)
  if not @processes.add(index, started) { panic("each job is started once") }

  @stopwatch.update()
  @deadlines[index] = @stopwatch.elapsed + @options.timeout
  @running[index] = Written { room: protocol.max_answer_bytes(job.assignment) }

  // This is refused only if the program didn't start, which is reported as its exit.
  _ = @processes.send(index, protocol.write_request(job.series, job.assignment))
  @processes.close(index)
}

// Feeds and reads the programs until there's an event, and times out those whose time is up.
fn Runner.wait(edit self, at_most: Duration) {
  var limit = at_most
  for _, deadline in @deadlines { limit = min(limit, deadline - @stopwatch.elapsed) }
  tasks.limit_waits(max(limit, 0s), () => @processes.wait())

  @stopwatch.update()
  for index in @deadlines.keys().filter(index => @deadlines[index] <= @stopwatch.elapsed) {
    @deadlines.swap_remove(index)
    @processes.set_time_limit(index, 0s)
  }
}

fn Runner.handle_events(edit self) {
  while @processes.next() is some(event) {
    match event {
      :output(index, bytes) => if not @running[index].add_output(bytes) { @processes.stop(index) }
      :error(index, bytes) => @running[index].add_errors(bytes)
      :writable(_) => {}
      :exited(index, exit) => @finish(index, own_status(exit))
    }
  }
}

// A program that exited in time hasn't timed out, even if the limit came while its helpers ran on.
// It can't have exited in answer to the timeout, which kills it without warning.
fn own_status(exit: exec.RunResult) -> exec.ExitStatus {
  if exit.status is :timed_out and exit.stop_result is some(:exited(code)) { return :exited(code) }
  exit.status
}

// Returns false if the output is now too long.
fn Written.add_output(edit self, bytes: [u8]) -> Bool {
  if bytes.size > @room - @output.size { @is_too_long = true }
  if not @is_too_long { @output.extend(bytes) }
  not @is_too_long
}

fn Written.add_errors(edit self, bytes: [u8]) {
  @errors = copy concat([@errors, bytes]).last_items(error_bytes)
}

fn Runner.finish(edit self, index: Int, status: exec.ExitStatus) {
  written = @running.swap_remove(index) else panic("a program exits once")
  @deadlines.swap_remove(index)
  ending = if written.is_too_long {
    Ending.failed("output rejected: {protocol.Rejection.too_long}")
  } else {
    ending_of(status, written.output, @options.timeout)
  }

  if ending is :failed(cause) {
    job = @jobs[index]
    logging.warn("program failed", [
      ("series", "{job.series}"),
      ("member", "{job.assignment.member}"),
      ("cause", "{cause}"),
      ("stderr", "{written.errors.utf8_lossy().trim()}"),
    ])
  }

  @unconfirmed.push_back(Unconfirmed {
    index,
    ending,
    counts_at: @stopwatch.elapsed + confirm_after,
  })
}

fn Runner.confirm_endings(edit self) {
  while @unconfirmed.first() is some(oldest) and oldest.counts_at <= @stopwatch.elapsed {
    Unconfirmed { index, ending, .. } = @unconfirmed.pop_front() else panic("it has a first")
    @endings[index] = ending
  }
}

fn ending_of(status: exec.ExitStatus, output: [u8], timeout: Duration) -> Ending {
  claim match status {
    :exited(0) => result is :answered(kept) and kept == output
    :exited(_) | :killed(_) | :timed_out | :needs_terminal => result is :failed(_)
    else => result is not :answered(_)
  }

  match status {
    :exited(0) => :answered(output)
    :exited(code) => :failed("crashed with exit code {code}")
    :killed(signal) => :failed("crashed with signal {signal}")
    :timed_out => :failed("timed out after {timeout}")
    :needs_terminal => :failed("tried to use the terminal")
    :not_runnable => :incomplete("its program can't be started: it isn't executable")
    :failed(cause) => :incomplete("its program can't be started: {cause}")
    :canceled | :too_large => :incomplete("its program was stopped")
  }
}
