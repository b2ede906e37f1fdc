// The run command, which finalizes or holds back each series in a batch.
import sockets
import tasks
import ./command_line { RunOptions }
import ./input
import ./programs { Ending, Job }
import ./results { Results, is_finalized_as, keeps_outcomes }
import ./review
import ./selection { Selection }
import ./settling
import ./stops { needs_attention }
import ./store

// A signal stops the programs but not the run, which still has to settle and save every series.
pub fn run(options: RunOptions) -> u8 {
  (exit_code, signal) =
    sockets.until_signal([:int, :term, :hup], forever, () => finalize_batch(options))

  // A shell expects a program to end by the signal that it received.
  if signal is some(received) { Signals.exit_with_signal(received) }
  exit_code
}

fn finalize_batch(options: RunOptions) -> u8 {
  selected = Selection(options.only)
  all_series = input.read_batch(options.assignments.path(), options.shorts.path(), selected)
  path = options.results.path()
  locked = store.lock(path)
  var results = locked.load() else Results.new()
  input.refuse_other_batch(all_series, results, path)

  // A series that's skipped was finalized from this input, and settling the rest leaves it so.
  spec before = results
  prove every series in all_series {
    if results.series.get(series.name) is some(outcome) and outcome is :finalized(_) {
      is_finalized_as(outcome, series)
    }
  }

  settling.log_left_out(results, all_series, selected)
  jobs = settling.jobs_for(settling.pending_in(all_series, results, selected))
  settling.settle_batch(edit results, all_series, selected, run_programs(jobs, options))
  prove keeps_outcomes(before, results)
  prove every series in all_series {
    if before.is_finalized(series.name) {
      results.series.get(series.name) is some(outcome) and is_finalized_as(outcome, series)
    }
  }

  tasks.uncanceled(forever, () => {
    locked.save(results)
    stops.print_summary("{review.summary(results)}\n", "the results were saved")
  })

  if results.held_count() == 0 { 0 } else { needs_attention }
}

fn run_programs(jobs: [Job], options: RunOptions) -> List<Ending> {
  limits = programs.Options {
    folder: options.programs.path(),
    max_running: options.jobs,
    timeout: options.timeout,
  }

  programs.run_all(jobs, limits)
}
