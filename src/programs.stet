// Runs the members' programs, several at a time, each with a time limit.
//
// Nothing slow belongs in this loop, since the programs may be waiting for it to feed or read them.
import children { Children }
import exec
import logging
import tasks
import unix
import ./positions { Assignment }
import ./protocol
import ./waker

pub data Options { folder: Path, max_running: Int, timeout: Duration }

// One run of a member's program.
pub data Job { series: Text, assignment: Assignment }

pub type Ending =
  | answered(output: List<u8>)
  | failed(cause: Text)       // the member's fault
  | incomplete(reason: Text)  // perhaps the clearing house's

const bad_first_line = "its program can't be started: the file is there, so check its #! line"

// How much of the end of a program's standard error is kept for the log.
const error_bytes = 500

// How long the processes that a program started may outlast it. One such as tee may still have its
// answer.
const helper_time = 1s

// The loop comes round at least this often, unless the runner is stalled.
const longest_wait = 10ms

// The most of one stall that can pass for the programs' own time.
const unnoticed_stall = longest_wait * 2

// A read of this much may have found the pipe full, and its writer waiting.
const backlog_bytes = 32_768

// How many more times to try a start that's busy, before the cause is taken to be lasting.
const start_retries = 2

// How often to look for programs that have ended and left helpers, since there's no event for that.
const look_every = 100ms

// Measures the time that the runner has spent attending to its programs. It leaves out a stall, as
// when the runner is suspended or nobody reads its log, which a member mustn't be timed out for.
type Stopwatch { elapsed: Duration = 0s, updated_at: MonotonicTime }

fn Stopwatch.update(edit self) {
  now = Clock.monotonic()
  @elapsed += min(now - @updated_at, unnoticed_stall)
  @updated_at = now
}

// Leaves out all of the time since the last update.
fn Stopwatch.skip(edit self) { @updated_at = Clock.monotonic() }

// What a running program has written so far.
type Written { room: Int, output: List<u8> = [], errors: List<u8> = [], is_too_long: Bool = false }

// A shutdown's signal may end a program before it reaches the runner, and that's not a crash. So an
// ending only counts once the runner has gone this long without being canceled.
const confirm_after = 500ms

type Unconfirmed { index: Int, ending: Ending, counts_at: Duration }

type Runner {
  jobs: [Job],
  options: Options,
  stopwatch: Stopwatch,
  processes: Children<Int>,  // These and the next three are keyed by the job's index.
  running: Map<Int, Written> = Map(),
  deadlines: Map<Int, Duration> = Map(),  // by the stopwatch, for those that still have time
  outlasted: Set<Int> = Set(),            // those that have ended, while their helpers haven't
  next_look: Duration = 0s,
  unconfirmed: Deque<Unconfirmed> = Deque(),
  endings: List<Ending>,
}

// Returns how each job ended. If the task is canceled, the rest are stopped and are incomplete.
pub fn run_all(jobs: [Job], options: Options) -> List<Ending> {
  claim result.size == jobs.size

  waker.during(() => attend(jobs, options))
}

fn attend(jobs: [Job], options: Options) -> List<Ending> {
  claim result.size == jobs.size

  var runner = Runner {
    jobs,
    options,
    stopwatch: Stopwatch { updated_at: Clock.monotonic() },
    processes: Children<Int>.new(max_queued_bytes: 0),  // A first send may be of any size.
    endings: List.filled(jobs.size, Ending.incomplete("the run was interrupted")),
  }

  var next = 0
  while (next < jobs.size or runner.is_busy()) and not tasks.is_canceled() {
    if next < jobs.size and runner.running.size < options.max_running {
      runner.start(next)
      next += 1

      // Starts take time, and the programs that are running mustn't wait for their input meanwhile.
      runner.wait(0s)
    } else {
      runner.wait(longest_wait)
    }

    if not tasks.is_canceled() {
      runner.handle_events()
      runner.confirm_endings()
    }
  }

  runner.processes.stop_all()
  take runner.endings
}

fn Runner.is_busy(self) -> Bool { not @running.is_empty() or not @unconfirmed.is_empty() }

fn Runner.start(edit self, index: Int) {
  job = @jobs[index]
  started = start_program(@command_for(index))
  if not @processes.add(index, started) { panic("each job is started once") }

  @stopwatch.update()
  @deadlines[index] = @stopwatch.elapsed + @options.timeout
  @running[index] = Written { room: protocol.max_answer_bytes(job.assignment) }

  // This is refused only if the program didn't start, which is reported as its exit.
  _ = @processes.send(index, protocol.write_request(job.series, job.assignment))
  @processes.close(index)
}

fn Runner.command_for(self, index: Int) -> Command {
  // The operator chose the folder and what's in it, and a program there may be a link.
  program: Path = "{@options.folder}/{@jobs[index].assignment.member}"
  "{program.any_links()}"
}

fn start_program(command: Command) -> exec.StartResult {
  start_options = exec.Start {
    input: :pipe,
    output: :pipe,
    error: :pipe,
    group: :tree(forever),  // The tree would time the helpers by the wall clock, stalls and all.
    settings: [exec.unset("*")],
    input_permit: exec.any_input(),
  }

  // A start is given up as busy after 30 seconds by the wall clock, which a stall can use up. The
  // program is then killed before it has had any input.
  var started = exec.start(command, start_options)
  for _ in 0..start_retries {
    if started is :failed(:busy) { started = exec.start(command, start_options) }
  }

  started
}

// Feeds and reads the programs until there's an event, and times out those whose time is up.
fn Runner.wait(edit self, at_most: Duration) {
  var limit = at_most
  for _, deadline in @deadlines { limit = min(limit, deadline - @stopwatch.elapsed) }
  tasks.limit_waits(max(limit, 0s), () => @processes.wait())

  @stopwatch.update()
  if @next_look <= @stopwatch.elapsed { @limit_helpers() }
  for index in @deadlines.keys().filter(index => @deadlines[index] <= @stopwatch.elapsed) {
    @deadlines.swap_remove(index)
    @processes.set_time_limit(index, 0s)
  }
}

// Starts the helpers' time for each program that has ended since the last look.
fn Runner.limit_helpers(edit self) {
  @next_look = @stopwatch.elapsed + look_every
  for index in @deadlines.keys() {
    if not @outlasted.has(index) and @processes.child(index) is some(child) and has_ended(child) {
      @outlasted.add(index)
      @deadlines[index] = min(@deadlines[index], @stopwatch.elapsed + helper_time)
    }
  }
}

// A tree doesn't end until its helpers have, so this asks about the program's own process.
fn has_ended(child: exec.ChildId) -> Bool {
  pid = Exec.pid(child)
  pid > 0 and Machine.process(pid) is :failed(:missing)
}

fn Runner.handle_events(edit self) {
  while @processes.next() is some(event) {
    match event {
      :output(index, bytes) => @take_output(index, bytes)
      :error(index, bytes) => @running[index].add_errors(bytes)
      :writable(_) => {}
      :exited(index, exit) => @finish(index, own_status(exit, @outlasted.swap_remove(index)))
    }
  }
}

fn Runner.take_output(edit self, index: Int, bytes: [u8]) {
  if not @running[index].add_output(bytes) { @processes.stop(index) }

  // A long answer may meet a stall at every read, and those would add up. The limit on output
  // bounds what a program can gain by this.
  if bytes.size >= backlog_bytes and edit @deadlines.get(index) is some(deadline) {
    deadline += unnoticed_stall
  }
}

// A program that ended in time hasn't timed out, even if its helpers were then killed. It can't
// have exited in answer to the timeout, which kills it without warning.
fn own_status(exit: exec.RunResult, was_outlasted: Bool) -> exec.ExitStatus {
  match (exit.status, exit.stop_result) {
    (:timed_out, some(:exited(code))) => :exited(code)
    (:timed_out, some(:killed(signal))) if was_outlasted => :killed(signal)
    else => exit.status
  }
}

// Returns false if the output is now too long.
fn Written.add_output(edit self, bytes: [u8]) -> Bool {
  if bytes.size > @room - @output.size { @is_too_long = true }
  if not @is_too_long { @output.extend(bytes) }
  not @is_too_long
}

fn Written.add_errors(edit self, bytes: [u8]) {
  @errors = copy concat([@errors, bytes]).last_items(error_bytes)
}

fn Runner.finish(edit self, index: Int, status: exec.ExitStatus) {
  written = @running.swap_remove(index) else panic("a program exits once")
  @deadlines.swap_remove(index)
  ending = if written.is_too_long {
    Ending.failed("output rejected: {protocol.Rejection.too_long}")
  } else if has_bad_interpreter(@command_for(index), status) {
    Ending.incomplete(bad_first_line)
  } else {
    ending_of(status, written.output, @options.timeout)
  }

  if ending is :failed(cause) {
    job = @jobs[index]
    logging.warn("program failed", [
      ("series", "{job.series}"),
      ("member", "{job.assignment.member}"),
      ("cause", "{cause}"),
      ("stderr", "{written.errors.utf8_lossy().trim()}"),
    ])
    @stopwatch.skip()  // The log may have had to wait for its reader.
  }

  @unconfirmed.push_back(Unconfirmed {
    index,
    ending,
    counts_at: @stopwatch.elapsed + confirm_after,
  })
}

// The system gives the same errors for a program's file as for the interpreter that it names.
fn has_bad_interpreter(command: Command, status: exec.ExitStatus) -> Bool {
  if status is not :failed(:missing | :denied | :not_folder | :invalid) { return false }
  exec.check_exists(command) catch _ { return false }
  true
}

fn Runner.confirm_endings(edit self) {
  while @unconfirmed.first() is some(oldest) and oldest.counts_at <= @stopwatch.elapsed {
    Unconfirmed { index, ending, .. } = @unconfirmed.pop_front() else panic("it has a first")
    @endings[index] = ending
  }
}

fn ending_of(status: exec.ExitStatus, output: [u8], timeout: Duration) -> Ending {
  claim match status {
    :exited(0) => result is :answered(kept) and kept == output
    :exited(_) | :killed(_) | :timed_out | :needs_terminal => result is :failed(_)
    else => result is not :answered(_)
  }

  match status {
    :exited(0) => :answered(output)
    :exited(code) => :failed("crashed with exit code {code}")
    :killed(signal) => :failed("crashed with signal {signal}")
    :timed_out => :failed("timed out after {timeout}")
    :needs_terminal => :failed("tried to use the terminal")
    :not_runnable => :incomplete(bad_first_line)
    :failed(cause) => :incomplete("its program can't be started: {cause}")
    :canceled | :too_large => :incomplete("its program was stopped")
  }
}
