// Runs the members' programs, several at a time, each with a time limit.
//
// Nothing slow belongs in this loop. A program's clock runs while the loop is busy elsewhere, and
// its member mustn't time out because the runner was drawing lots or waiting for the disk.
import children { Children }
import exec
import logging
import tasks
import ./positions { Assignment }
import ./protocol

pub data Options { folder: Path, max_running: Int, timeout: Duration }

// One run of a member's program.
pub data Job { series: Text, assignment: Assignment }

pub type Ending =
  | answered(output: List<u8>)
  | failed(cause: Text)       // the member's fault
  | incomplete(reason: Text)  // perhaps the clearing house's

// How much of the end of a program's standard error is kept for the log.
const error_bytes = 500

// What a running program has written so far.
type Written { room: Int, output: List<u8> = [], errors: List<u8> = [], is_too_long: Bool = false }

type Runner {
  jobs: [Job],
  options: Options,
  processes: Children<Int>,  // These and `running` are keyed by the job's index.
  running: Map<Int, Written> = Map(),
  endings: List<Ending>,
}

// Returns how each job ended. If the task is canceled, the rest are stopped and are incomplete.
pub fn run_all(jobs: [Job], options: Options) -> List<Ending> {
  claim result.size == jobs.size

  var runner = Runner {
    jobs,
    options,
    processes: Children<Int>.new(max_queued_bytes: 0),  // A first send may be of any size.
    endings: List.filled(jobs.size, Ending.incomplete("the run was interrupted")),
  }

  var next = 0
  while (next < jobs.size or not runner.running.is_empty()) and not tasks.is_canceled() {
    if next < jobs.size and runner.running.size < options.max_running {
      runner.start(next)
      next += 1

      // Starts take time, and the programs that are running mustn't wait for their input meanwhile.
      tasks.limit_waits(0s, () => runner.processes.wait())
    } else {
      runner.processes.wait()
    }

    // The signal that stops the runner may have reached the programs too, and that's not a crash.
    if not tasks.is_canceled() { runner.handle_events() }
  }

  runner.processes.stop_all()
  take runner.endings
}

fn Runner.start(edit self, index: Int) {
  job = @jobs[index]
  start_options = exec.Start {
    input: :pipe,
    output: :pipe,
    error: :pipe,
    group: :tree(0s),  // Whatever the program starts ends with it.
    settings: [exec.unset("*")],
    input_permit: exec.any_input(),
  }

  // The operator chose the folder and what's in it, and a program there may be a link.
  program: Path = "{@options.folder}/{job.assignment.member}"
  started = exec.start("{program.any_links()}", start_options)
  if not @processes.add(index, started, @options.timeout) { panic("each job is started once") }

  @running[index] = Written { room: protocol.max_answer_bytes(job.assignment) }

  // This is refused only if the program didn't start, which is reported as its exit.
  _ = @processes.send(index, protocol.write_request(job.series, job.assignment))
  @processes.close(index)
}

fn Runner.handle_events(edit self) {
  while @processes.next() is some(event) {
    match event {
      :output(index, bytes) => if not @running[index].add_output(bytes) { @processes.stop(index) }
      :error(index, bytes) => @running[index].add_errors(bytes)
      :writable(_) => {}
      :exited(index, exit) => @finish(index, exit.status)
    }
  }
}

// Returns false if the output is now too long.
fn Written.add_output(edit self, bytes: [u8]) -> Bool {
  if bytes.size > @room - @output.size { @is_too_long = true }
  if not @is_too_long { @output.extend(bytes) }
  not @is_too_long
}

fn Written.add_errors(edit self, bytes: [u8]) {
  @errors = copy concat([@errors, bytes]).last_items(error_bytes)
}

fn Runner.finish(edit self, index: Int, status: exec.ExitStatus) {
  written = @running.swap_remove(index) else panic("a program exits once")
  ending = if written.is_too_long {
    Ending.failed("output rejected: {protocol.Rejection.too_long}")
  } else {
    ending_of(status, written.output, @options.timeout)
  }

  if ending is :failed(cause) {
    job = @jobs[index]
    logging.warn("program failed", [
      ("series", "{job.series}"),
      ("member", "{job.assignment.member}"),
      ("cause", "{cause}"),
      ("stderr", "{written.errors.utf8_lossy().trim()}"),
    ])
  }

  @endings[index] = ending
}

fn ending_of(status: exec.ExitStatus, output: [u8], timeout: Duration) -> Ending {
  claim match status {
    :exited(0) => result is :answered(kept) and kept == output
    :exited(_) | :killed(_) | :timed_out | :needs_terminal => result is :failed(_)
    else => result is not :answered(_)
  }

  match status {
    :exited(0) => :answered(output)
    :exited(code) => :failed("crashed with exit code {code}")
    :killed(signal) => :failed("crashed with signal {signal}")
    :timed_out => :failed("timed out after {timeout}")
    :needs_terminal => :failed("tried to use the terminal")
    :not_runnable => :incomplete("its program can't be started: it isn't executable")
    :failed(cause) => :incomplete("its program can't be started: {cause}")
    :canceled | :too_large => :incomplete("its program was stopped")
  }
}
