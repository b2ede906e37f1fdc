// Keeps a stop and a continue from hanging the run.
//
// Each program is watched by a process that leaves the runner's process group as it starts. If the
// group is sent SIGSTOP just then, that process stops outside it, and the group's SIGCONT misses
// it. The runner's thread is blocked until it has started, so only another thread can continue it.
import cores
import io
import tasks
import unix

const wake_every = 20ms

locked type Progress { is_done: Bool = false }

fn Progress.finish(edit self) { @is_done = true }
fn Progress.has_finished(self) -> Bool { @is_done }

locked port Work = Progress { finish, has_finished }
locked port Waker = cores.Crew<Int>

// Runs `work`, while another thread continues any child of its that's stopped.
pub inline fn during<R: Copy + Owned>(work: concurrent fn() -> R) -> R {
  // The runner may have inherited a child, such as a pager that reads its log.
  inherited = children_of(Process.pid())
  with Waker = cores.Crew<Int>.new(1), Work = Progress {} {
    cores.with_threads(
      Waker,
      () => {
        _ = Waker.start(Process.pid())  // The run goes ahead even if a thread is refused.
        outcome = work()
        Work.finish()
        outcome
      },
      // A signal cancels the work, but the runner can't stop until it's been unblocked.
      runner => tasks.uncanceled(forever, () => keep_waking(runner, inherited)),
    )
  }
}

// SIGCONT does nothing to a watcher that's running. Members' programs are their watchers' children,
// so it doesn't reach them.
fn keep_waking(runner: Int, inherited: [Int]) {
  while not Work.has_finished() {
    for child in children_of(runner) {
      if child > 1 and not inherited.has(child) { _ = ProcessControl.signal(child, :cont) }
    }

    _ = tasks.sleep(wake_every)
  }
}

// Finds nothing on a system that doesn't list them, where the run has to do without being woken.
fn children_of(runner: Int) -> List<Int> {
  listed = io.read_text("/proc/self/task/{runner}/children") catch _ { return [] }
  listed.words().filter_map(word => word.to_int())
}
