// How long a member's program has. These are all of the rules:
//
// 1. Time is measured by a Stopwatch, which leaves out the runner's stalls, as when it's suspended
//    or nobody reads its log. A member mustn't be timed out for those.
// 2. A program has the run's timeout, from its start.
// 3. It gets `unnoticed_stall` back whenever its output may have been kept waiting.
// 4. Once it has ended, its helpers have `helper_time`, or the rest of its time if that's less. Its
//    end is noticed within `look_every`.

// The runner updates its stopwatch at least this often, unless it's stalled.
pub const longest_wait = 10ms

// The most of one stall that can pass for the programs' own time.
const unnoticed_stall = longest_wait * 2

// A read of this much may have found the pipe full, and its writer waiting.
const backlog_bytes = 32_768

// How long the processes that a program started may outlast it. One such as tee may still have its
// answer.
const helper_time = 1s

// How often to look for programs that have ended and left helpers, since there's no event for that.
pub const look_every = 100ms

// Measures the time that the runner has spent attending to its programs.
pub type Stopwatch { pub readonly elapsed: Duration = 0s, updated_at: MonotonicTime }

pub fn Stopwatch.new() -> Stopwatch { Stopwatch { updated_at: Clock.monotonic() } }

pub fn Stopwatch.update(edit self) {
  now = Clock.monotonic()
  @elapsed += min(now - @updated_at, unnoticed_stall)
  @updated_at = now
}

// Does something that may stall, and counts none of the time from the last update until it's done.
pub fn Stopwatch.leave_out(edit self, work: fn()) {
  work()
  @updated_at = Clock.monotonic()
}

// The time that one program has, and then its helpers.
pub type TimeLimit {
  deadline: Duration?,  // by the stopwatch, or none once it has expired
  pub readonly is_for_helpers: Bool = false,
}

pub fn TimeLimit.new(stopwatch: Stopwatch, timeout: Duration) -> TimeLimit {
  TimeLimit { deadline: stopwatch.elapsed + timeout }
}

// Returns none once the limit has expired.
pub fn TimeLimit.time_left(self, stopwatch: Stopwatch) -> Duration? {
  @deadline.map(deadline => max(deadline - stopwatch.elapsed, 0s))
}

// Returns true just once, when there's no time left.
pub fn TimeLimit.expire_if_due(edit self, stopwatch: Stopwatch) -> Bool {
  is_due = @time_left(stopwatch) == 0s
  if is_due { @deadline = none }
  is_due
}

// A long answer may meet a stall at every read, and those would add up. The limit on output bounds
// what a program can gain by this.
pub fn TimeLimit.refund_backlog(edit self, bytes_read: Int) {
  if bytes_read >= backlog_bytes and edit @deadline is some(deadline) {
    deadline += unnoticed_stall
  }
}

// Starts the helpers' time if the program has ended since the last look, and hadn't timed out.
pub fn TimeLimit.pass_to_helpers(edit self, stopwatch: Stopwatch, has_ended: fn() -> Bool) {
  if not @is_for_helpers and @deadline is some(deadline) and has_ended() {
    @is_for_helpers = true
    @deadline = min(deadline, stopwatch.elapsed + helper_time)
  }
}
