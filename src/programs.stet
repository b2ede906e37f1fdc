// Runs the members' programs, several at a time, each with a time limit. timing.stet has the rules
// for how long that is.
//
// Nothing slow belongs in this loop, since the programs may be waiting for it to feed or read them.
import children { Children }
import exec
import logging
import system
import tasks
import unix
import ./positions { Assignment }
import ./protocol
import ./timing { Stopwatch, TimeLimit }
import ./waker

pub data Options { folder: Path, max_running: Int, timeout: Duration }

// One run of a member's program.
pub data Job { series: Text, assignment: Assignment }

pub type Ending =
  | answered(output: List<u8>)
  | failed(cause: Text)       // the member's fault
  | incomplete(reason: Text)  // perhaps the clearing house's

// How much of the end of a program's standard error is kept for the log.
const error_bytes = 500

// How many more times to try a start that's busy, before the cause is taken to be lasting.
const start_retries = 2

// What a running program has written so far.
type Written { room: Int, output: List<u8> = [], errors: List<u8> = [], is_too_long: Bool = false }

// Returns false if the output is now too long.
fn Written.add_output(edit self, bytes: [u8]) -> Bool {
  if bytes.size > @room - @output.size { @is_too_long = true }
  if not @is_too_long { @output.extend(bytes) }
  not @is_too_long
}

fn Written.add_errors(edit self, bytes: [u8]) {
  @errors = copy concat([@errors, bytes]).last_items(error_bytes)
}

// A program that's been started, until both it and its helpers have ended.
type Running { limit: TimeLimit, written: Written }

// A shutdown's signal may end a program before it reaches the runner, and that's not a crash. So an
// ending only counts once the runner has gone this long without being canceled.
const confirm_after = 500ms

type Unconfirmed { index: Int, ending: Ending, counts_at: Duration }

type Runner {
  jobs: [Job],
  options: Options,
  stopwatch: Stopwatch,
  processes: Children<Int>,  // This and the next are keyed by the job's index.
  running: Map<Int, Running> = Map(),
  next_look: Duration = 0s,
  unconfirmed: Deque<Unconfirmed> = Deque(),
  endings: List<Ending>,
}

// Returns how each job ended. If the task is canceled, the rest are stopped and are incomplete.
pub fn run_all(jobs: [Job], options: Options) -> List<Ending> {
  claim result.size == jobs.size

  waker.during(() => attend(jobs, options))
}

fn attend(jobs: [Job], options: Options) -> List<Ending> {
  claim result.size == jobs.size

  var runner = Runner {
    jobs,
    options,
    stopwatch: Stopwatch.new(),
    processes: Children<Int>.new(max_queued_bytes: 0),  // A first send may be of any size.
    endings: List.filled(jobs.size, Ending.incomplete("the run was interrupted")),
  }

  var next = 0
  while (next < jobs.size or runner.is_busy()) and not tasks.is_canceled() {
    if next < jobs.size and runner.running.size < options.max_running {
      runner.start(next)
      next += 1

      // Starts take time, and the programs that are running mustn't wait for their input meanwhile.
      runner.wait(0s)
    } else {
      runner.wait(timing.longest_wait)
    }

    if not tasks.is_canceled() {
      runner.handle_events()
      runner.confirm_endings()
    }
  }

  runner.processes.stop_all()
  take runner.endings
}

fn Runner.is_busy(self) -> Bool { not @running.is_empty() or not @unconfirmed.is_empty() }

fn Runner.start(edit self, index: Int) {
  job = @jobs[index]
  started = start_program(@command_for(index))
  if not @processes.add(index, started) { panic("each job is started once") }

  @stopwatch.update()
  @running[index] = Running {
    limit: TimeLimit(@stopwatch, @options.timeout),
    written: Written { room: protocol.max_answer_bytes(job.assignment) },
  }

  // This is refused only if the program didn't start, which is reported as its exit.
  _ = @processes.send(index, protocol.write_request(job.series, job.assignment))
  @processes.close(index)
}

fn Runner.command_for(self, index: Int) -> Command {
  // The operator chose the folder and what's in it, and a program there may be a link.
  program: Path = "{@options.folder}/{@jobs[index].assignment.member}"
  "{program.any_links()}"
}

fn start_program(command: Command) -> exec.StartResult {
  start_options = exec.Start {
    input: :pipe,
    output: :pipe,
    error: :pipe,
    group: :tree(forever),  // The tree would time the helpers by the wall clock, stalls and all.
    settings: [exec.unset("*")],
    input_permit: exec.any_input(),
  }

  // A start is given up as busy after 30 seconds by the wall clock, which a stall can use up. The
  // program is then killed before it has had any input.
  var started = exec.start(command, start_options)
  for _ in 0..start_retries {
    if started is :failed(:busy) { started = exec.start(command, start_options) }
  }

  started
}

// Feeds and reads the programs until there's an event, or until one's time is up.
fn Runner.wait(edit self, at_most: Duration) {
  var longest = at_most
  for _, program in @running {
    if program.limit.time_left(@stopwatch) is some(left) { longest = min(longest, left) }
  }

  tasks.limit_waits(longest, () => @processes.wait())
  @stopwatch.update()
  @enforce_limits()
}

fn Runner.enforce_limits(edit self) {
  should_look = @next_look <= @stopwatch.elapsed
  if should_look { @next_look = @stopwatch.elapsed + timing.look_every }

  for index, edit program in @running {
    if should_look {
      program.limit.pass_to_helpers(@stopwatch, () => {
        @processes.child(index) is some(child) and has_ended(child)
      })
    }

    if program.limit.expire_if_due(@stopwatch) { @processes.set_time_limit(index, 0s) }
  }
}

// A tree doesn't end until its helpers have, so this asks about the program's own process.
fn has_ended(child: exec.ChildId) -> Bool {
  pid = Exec.pid(child)
  pid > 0 and Machine.process(pid) is :failed(:missing)
}

fn Runner.handle_events(edit self) {
  while @processes.next() is some(event) {
    match event {
      :output(index, bytes) => @take_output(index, bytes)
      :error(index, bytes) => @running[index].written.add_errors(bytes)
      :writable(_) => {}
      :exited(index, exit) => @finish(index, exit)
    }
  }
}

fn Runner.take_output(edit self, index: Int, bytes: [u8]) {
  edit program = @running[index]
  program.limit.refund_backlog(bytes.size)
  if not program.written.add_output(bytes) { @processes.stop(index) }
}

fn Runner.finish(edit self, index: Int, exit: exec.RunResult) {
  Running { limit, written } = @running.swap_remove(index) else panic("a program exits once")
  ending = if written.is_too_long {
    Ending.failed("output rejected: {protocol.Rejection.too_long}")
  } else {
    status = own_status(exit, limit.is_for_helpers)
    ending_of(@command_for(index), status, written.output, @options.timeout)
  }

  if ending is :failed(cause) {
    // The log may have to wait for its reader.
    @stopwatch.leave_out(() => log_failure(@jobs[index], cause, written.errors))
  }

  @unconfirmed.push_back(Unconfirmed {
    index,
    ending,
    counts_at: @stopwatch.elapsed + confirm_after,
  })
}

fn Runner.confirm_endings(edit self) {
  while @unconfirmed.first() is some(oldest) and oldest.counts_at <= @stopwatch.elapsed {
    Unconfirmed { index, ending, .. } = @unconfirmed.pop_front() else panic("it has a first")
    @endings[index] = ending
  }
}

// A program that ended in time hasn't timed out, even if its helpers were then killed. It can't
// have exited in answer to the timeout, which kills it without warning.
fn own_status(exit: exec.RunResult, was_outlasted: Bool) -> exec.ExitStatus {
  match (exit.status, exit.stop_result) {
    (:timed_out, some(:exited(code))) => :exited(code)
    (:timed_out, some(:killed(signal))) if was_outlasted => :killed(signal)
    else => exit.status
  }
}

fn ending_of(command: Command, status: exec.ExitStatus, output: [u8], timeout: Duration) -> Ending {
  claim match status {
    :exited(0) => result is :answered(kept) and kept == output
    :exited(_) | :killed(_) | :timed_out | :needs_terminal => result is :failed(_)
    else => result is not :answered(_)
  }

  match status {
    :exited(0) => :answered(output)
    :exited(code) => :failed("crashed with exit code {code}")
    :killed(signal) => :failed("crashed with signal {signal}")
    :timed_out => :failed("timed out after {timeout}")
    :needs_terminal => :failed("tried to use the terminal")
    :failed(cause) if not is_about_interpreter(cause, command) => not_started("{cause}")
    :failed(_) | :not_runnable => not_started("the file is there, so check its #! line")
    :canceled | :too_large => :incomplete("its program was stopped")
  }
}

fn not_started(cause: Str) -> Ending { :incomplete("its program can't be started: {cause}") }

// The system gives the same errors for a program's file as for the interpreter that it names.
fn is_about_interpreter(cause: system.FsError, command: Command) -> Bool {
  if cause is not :missing | :denied | :not_folder | :invalid { return false }
  exec.check_exists(command) catch _ { return false }
  true
}

fn log_failure(job: Job, cause: Str, errors: [u8]) {
  logging.warn("program failed", [
    ("series", "{job.series}"),
    ("member", "{job.assignment.member}"),
    ("cause", "{cause}"),
    ("stderr", "{errors.utf8_lossy().trim()}"),
  ])
}
