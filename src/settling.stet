// Turns the way that each member's program ended into a series that's finalized or held back.
import logging
import ./batch { Series }
import ./lottery
import ./positions { Assignment }
import ./programs { Ending, Job }
import ./protocol
import ./results { Finalization, Finalized, Outcome, Results, adds_only_fresh, covers }
import ./selection { Selection }
import ./shares { Fallback, Share, is_as_drawn, is_as_given, is_fresh }

const not_named = "it hasn't been run, since --only didn't name it"

// Holds back each series that has no outcome yet, so that one that isn't run isn't dropped. Those
// that are selected will be settled, and are only entered here to keep the batch's order.
pub fn enter_all(edit results: Results, all_series: [Series], selected: Selection) {
  claim every series in all_series { results.series.has(series.name) }
  claim every name: Text {
    identical(results.series.get(name), (old results).series.get(name))
      or (not (old results).series.has(name) and results.series.get(name) is some(:held_back(_)))
  }

  for series in all_series {
    is_new = results.enter(series.name, not_named)
    if is_new and not selected.has(series.name) { log_held_back(series.name, not_named) }
  }
}

// Returns a job for each assignment, in the order that `settle_all` expects their endings.
pub fn jobs_for(all_series: [Series]) -> List<Job> {
  claim are_jobs_for(result, all_series)
  claim every job in result {
    any series in all_series { job.series == series.name }
  }

  all_series.flat_map(series => {
    series.assignments.map(assignment => Job { series: series.name, assignment })
  })
}

pub spec fn are_jobs_for(jobs: [Job], all_series: [Series]) -> Bool {
  jobs.size == job_count(all_series) and every at, series in all_series {
    every i, assignment in series.assignments {
      jobs.get(job_count(all_series[..at]) + i) is some(job)
        and job.series == series.name
        and job.assignment == assignment
    }
  }
}

pub spec fn job_count(all_series: [Series]) -> Int {
  all_series.sum(series => series.assignments.size)
}

// `endings` says how each of the batch's jobs ended.
pub fn settle_all(edit results: Results, all_series: [Series], endings: [Ending]) {
  proved require endings.size == job_count(all_series), batch.has_distinct_names(all_series)
  proved require every series in all_series { not results.is_finalized(series.name) }

  claim are_settled(results, all_series, endings)
  claim adds_only_fresh(old results, results)
  claim every name: Text {
    all_series.any(series => series.name == name)
      or identical(results.series.get(name), (old results).series.get(name))
  }

  var start = 0
  for at, series in all_series {
    invariant start == job_count(all_series[..at])

    // The names differ, so settling a series leaves the earlier ones alone.
    invariant are_settled(results, all_series[..at], endings)

    end = start + series.assignments.size
    settle(edit results, series, endings[start..end])
    start = end
  }
}

// Whether each series has the outcome that's due for the endings of its own jobs.
pub spec fn are_settled(results: Results, all_series: [Series], endings: [Ending]) -> Bool {
  every at, series in all_series {
    start = job_count(all_series[..at])
    end = start + series.assignments.size
    0 <= start
      and end <= endings.size
      and results.series.get(series.name) is some(outcome)
      and is_due_outcome(outcome, series, endings[start..end])
  }
}

// Whether a series has the outcome that it should, given how each member's program ended.
// A program's timeout, crash or bad output never holds a series back.
spec fn is_due_outcome(outcome: Outcome, series: Series, endings: [Ending]) -> Bool {
  opaque
  assignments = series.assignments
  endings.size == assignments.size and match outcome {
    :finalized(finalized) => covers(finalized.shares, assignments)
      and every i, share in finalized.shares {
        can_allocate(series, assignments[i], endings[i]) and is_due_share(share, endings[i])
      }
    :held_back(_) => any i in 0..assignments.size {
      not can_allocate(series, assignments[i], endings[i])
    }
  }
}

spec fn can_allocate(series: Series, assignment: Assignment, ending: Ending) -> Bool {
  short = assignment.shorts.values().sum()
  assignment.contracts <= short
    and ending is not :incomplete(_)
    and if series.stated_open.get(assignment.member) is some(open) { short == open }
}

// A right answer is kept, and anything else is replaced by a draw. Neither is signed off or
// released.
spec fn is_due_share(share: Share, ending: Ending) -> Bool {
  is_fresh(share)
    and if ending is :answered(output) and protocol.is_right_answer(output, share.assignment) {
      is_as_given(share, output)
    } else {
      is_as_drawn(share)
    }
}

// `endings` has one item for each of the series' assignments.
fn settle(edit results: Results, series: Series, endings: [Ending]) {
  require endings.size == series.assignments.size, not results.is_finalized(series.name)

  claim results.series.get(series.name) is some(outcome)
    and is_due_outcome(outcome, series, endings)
  claim every other: Text {
    other == series.name or identical(results.series.get(other), (old results).series.get(other))
  }

  finalization = Finalization.begin(series)
  var shares = List<Share>(), obstacles = List<Text>()
  for i, assignment in series.assignments {
    invariant if obstacles.is_empty() { covers(shares, series.assignments[..i]) }
    invariant if obstacles.is_empty() {
      every done, share in shares { is_due_share(share, endings[done]) }
    }

    invariant obstacles.is_empty() == every done in 0..i {
      can_allocate(series, series.assignments[done], endings[done])
    }

    match decide(series, assignment, endings[i]) {
      :allocated(share) => shares.push(share)
      :blocked(reason) => obstacles.push("{assignment.member}: {reason}")
    }
  }

  if obstacles.is_empty() {
    for share in shares { log_fallback(series.name, share) }
    results.commit(take finalization, Finalized(Clock.now(), shares))
  } else {
    for obstacle in obstacles { log_held_back(series.name, obstacle) }
    results.hold_back(take finalization, obstacles)
  }
}

type Decision = allocated(Share) | blocked(reason: Text)

fn decide(series: Series, assignment: Assignment, ending: Ending) -> Decision {
  claim (result is :allocated(_)) == can_allocate(series, assignment, ending)
  claim if result is :allocated(share) {
    share.assignment == assignment and is_due_share(share, ending)
  }

  short = assignment.open_contracts()
  if series.stated_open.get(assignment.member) is some(open) and short != open {
    return :blocked("it has {open} open but its customers are short {short}")
  }

  if not assignment.is_covered() {
    return :blocked("it's assigned {assignment.contracts} but its customers are short {short}")
  }

  match ending {
    :incomplete(reason) => :blocked(reason)
    :failed(cause) => :allocated(fall_back(assignment, cause))
    :answered(output) => :allocated(Share.from_output(assignment, output) catch rejection {
      logging.warn("output rejected", [
        ("series", "{series.name}"),
        ("member", "{assignment.member}"),
        ("cause", "{rejection.text()}"),
      ])
      fall_back(assignment, "output rejected: {rejection}")
    })
  }
}

// The seed is drawn after the program has ended, so that no member can know it in advance.
fn fall_back(assignment: Assignment, cause: Str) -> Share {
  proved require assignment.is_covered()

  claim any Random.below(count) returned seed {
    count == 1_000_000_000_000_000 and result.fallback?.seed == seed
  }

  Share.at_random(assignment, Fallback { cause, seed: Random.below(lottery.seed_count) })
}

fn log_held_back(series: Str, reason: Str) {
  logging.error("series held back", [("series", "{series}"), ("reason", "{reason}")])
}

fn log_fallback(series: Str, share: Share) {
  fallback = share.fallback else return
  logging.warn("random fallback", [
    ("series", "{series}"),
    ("member", "{share.assignment.member}"),
    ("seed", "{fallback.seed}"),
    ("cause", "{fallback.cause}"),
  ])
}
