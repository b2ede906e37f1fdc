// Chooses the series whose programs are run, and turns the way that each program ended into a
// series that's finalized or held back.
import logging
import ./batch { Series }
import ./lottery
import ./positions { Assignment }
import ./programs { Ending, Job }
import ./protocol
import ./results { Finalization, Finalized, Outcome, Results, adds_only_fresh, covers }
import ./selection { Selection }
import ./shares { Fallback, Share, is_as_drawn, is_as_given, is_fresh }

const not_named = "it hasn't been run, since --only didn't name it"

// Returns the series whose programs have to be run.
pub fn pending_in(all_series: [Series], results: Results, selected: Selection) -> List<Series> {
  all_series.filter(series => is_pending(series, results, selected))
}

fn is_pending(series: Series, results: Results, selected: Selection) -> Bool {
  selected.has(series.name) and not results.is_finalized(series.name)
}

// Logs each series that `settle_batch` will hold back for not being named. It's a step of its own
// so that the operator sees these at once, and not after the programs have ended.
pub fn log_left_out(results: Results, all_series: [Series], selected: Selection) {
  for series in all_series {
    if not selected.has(series.name) and not results.series.has(series.name) {
      log_held_back(series.name, not_named)
    }
  }
}

// Returns a job for each assignment, in the order that `settle_batch` expects their endings.
pub fn jobs_for(pending: [Series]) -> List<Job> {
  claim are_jobs_for(result, pending)
  claim every job in result {
    any series in pending { job.series == series.name }
  }

  pending.flat_map(series => {
    series.assignments.map(assignment => Job { series: series.name, assignment })
  })
}

pub spec fn are_jobs_for(jobs: [Job], pending: [Series]) -> Bool {
  jobs.size == job_count(pending) and every at, series in pending {
    every i, assignment in series.assignments {
      jobs.get(job_count(pending[..at]) + i) is some(job)
        and job.series == series.name
        and job.assignment == assignment
    }
  }
}

pub spec fn job_count(pending: [Series]) -> Int { pending.sum(series => series.assignments.size) }

// Settles each pending series from `endings`, which says how each of their jobs ended. Any other
// series keeps its outcome, or is held back if it has none. This goes through the whole batch, so
// that the results list it in order.
pub fn settle_batch(
  edit results: Results,
  all_series: [Series],
  selected: Selection,
  endings: [Ending],
) {
  proved require batch.has_distinct_names(all_series)
  proved require endings.size == job_count(pending_in(all_series, results, selected))

  claim are_settled(results, pending_in(all_series, old results, selected), endings)
  claim adds_only_fresh(old results, results)
  claim every series in all_series { results.series.has(series.name) }

  // A series that isn't pending is left as it was, or else is new and is held back.
  claim every name: Text {
    (selected.has(name)
        and not (old results).is_finalized(name)
        and all_series.any(series => series.name == name))
      or identical(results.series.get(name), (old results).series.get(name))
      or (not (old results).series.has(name) and results.series.get(name) is some(:held_back(_)))
  }

  var start = 0
  for at, series in all_series {
    invariant every later in all_series[at..] {
      identical(results.series.get(later.name), (old results).series.get(later.name))
    }

    invariant start == job_count(pending_in(all_series[..at], old results, selected))

    // The names differ, so settling a series leaves the earlier ones alone.
    invariant are_settled(results, pending_in(all_series[..at], old results, selected), endings)

    if is_pending(series, results, selected) {
      end = start + series.assignments.size
      settle(edit results, series, endings[start..end])
      start = end
    } else {
      results.enter(series.name, not_named)
    }
  }
}

// Whether each series has the outcome that's due for the endings of its own jobs.
pub spec fn are_settled(results: Results, pending: [Series], endings: [Ending]) -> Bool {
  every at, series in pending {
    start = job_count(pending[..at])
    end = start + series.assignments.size
    0 <= start
      and end <= endings.size
      and results.series.get(series.name) is some(outcome)
      and is_due_outcome(outcome, series, endings[start..end])
  }
}

// Whether a series has the outcome that it should, given how each member's program ended.
// A program's timeout, crash or bad output never holds a series back.
spec fn is_due_outcome(outcome: Outcome, series: Series, endings: [Ending]) -> Bool {
  opaque
  assignments = series.assignments
  endings.size == assignments.size and match outcome {
    :finalized(finalized) => covers(finalized.shares, assignments)
      and every i, share in finalized.shares {
        can_allocate(series, assignments[i], endings[i]) and is_due_share(share, endings[i])
      }
    :held_back(_) => any i in 0..assignments.size {
      not can_allocate(series, assignments[i], endings[i])
    }
  }
}

spec fn can_allocate(series: Series, assignment: Assignment, ending: Ending) -> Bool {
  total_short = assignment.shorts.values().sum()
  assignment.contracts <= total_short
    and ending is not :incomplete(_)
    and if series.stated_open.get(assignment.member) is some(open) { total_short == open }
}

// A right answer is kept, and anything else is replaced by a draw. Neither is signed off or
// released.
spec fn is_due_share(share: Share, ending: Ending) -> Bool {
  is_fresh(share)
    and if ending is :answered(output) and protocol.is_right_answer(output, share.assignment) {
      is_as_given(share, output)
    } else {
      is_as_drawn(share)
    }
}

// `endings` has one item for each of the series' assignments.
fn settle(edit results: Results, series: Series, endings: [Ending]) {
  require endings.size == series.assignments.size, not results.is_finalized(series.name)

  claim results.series.get(series.name) is some(outcome)
    and is_due_outcome(outcome, series, endings)
  claim every other: Text {
    other == series.name or identical(results.series.get(other), (old results).series.get(other))
  }

  finalization = Finalization.begin(series)
  var shares = List<Share>(), obstacles = List<Text>()
  for i, assignment in series.assignments {
    invariant if obstacles.is_empty() { covers(shares, series.assignments[..i]) }
    invariant if obstacles.is_empty() {
      every done, share in shares { is_due_share(share, endings[done]) }
    }

    invariant obstacles.is_empty() == every done in 0..i {
      can_allocate(series, series.assignments[done], endings[done])
    }

    match decide(series, assignment, endings[i]) {
      :allocated(share) => shares.push(share)
      :blocked(reason) => obstacles.push("{assignment.member}: {reason}")
    }
  }

  if obstacles.is_empty() {
    for share in shares { log_fallback(series.name, share) }
    results.commit(take finalization, Finalized(Clock.now(), shares))
  } else {
    for obstacle in obstacles { log_held_back(series.name, obstacle) }
    results.hold_back(take finalization, obstacles)
  }
}

type Decision = allocated(Share) | blocked(reason: Text)

fn decide(series: Series, assignment: Assignment, ending: Ending) -> Decision {
  claim (result is :allocated(_)) == can_allocate(series, assignment, ending)
  claim if result is :allocated(share) {
    share.assignment == assignment and is_due_share(share, ending)
  }

  total_short = assignment.total_short()
  if series.stated_open.get(assignment.member) is some(open) and total_short != open {
    return :blocked("it has {open} open but its customers are short {total_short}")
  }

  if not assignment.is_covered() {
    return :blocked(
      "it's assigned {assignment.contracts} but its customers are short {total_short}"
    )
  }

  match ending {
    :incomplete(reason) => :blocked(reason)
    :failed(cause) => :allocated(fall_back(assignment, cause))
    :answered(output) => :allocated(Share.from_output(assignment, output) catch rejection {
      logging.warn("output rejected", [
        ("series", "{series.name}"),
        ("member", "{assignment.member}"),
        ("cause", "{rejection.text()}"),
      ])
      fall_back(assignment, "output rejected: {rejection}")
    })
  }
}

// The seed is drawn after the program has ended, so that no member can know it in advance.
fn fall_back(assignment: Assignment, cause: Str) -> Share {
  proved require assignment.is_covered()

  claim any Random.below(count) returned seed {
    count == 1_000_000_000_000_000 and result.fallback?.seed == seed
  }

  Share.at_random(assignment, Fallback { cause, seed: Random.below(lottery.seed_count) })
}

fn log_held_back(series: Str, reason: Str) {
  logging.error("series held back", [("series", "{series}"), ("reason", "{reason}")])
}

fn log_fallback(series: Str, share: Share) {
  fallback = share.fallback else return
  logging.warn("random fallback", [
    ("series", "{series}"),
    ("member", "{share.assignment.member}"),
    ("seed", "{fallback.seed}"),
    ("cause", "{fallback.cause}"),
  ])
}
