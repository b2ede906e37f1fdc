// The program's entry, and the claims about it as a whole, which can only be made in this file.
import cli
import exec
import io
import system
import ./batch { Series }
import ./command_line { Command }
import ./handover
import ./input
import ./notices
import ./programs { Ending, Job }
import ./results {
  Results, adds_only_fresh, every_share, is_finalized_as, is_release_of, is_sign_off_of,
  keeps_allocations, keeps_releases_closed, keeps_outcomes,
}
import ./review
import ./runs
import ./selection { is_asked_for }
import ./settling
import ./shares { is_fresh }
import ./store { Locked }

fn main() -> u8 {
  command = cli.read<Command>("allocate") catch e { return cli.report(e) }
  match command {
    :run(options) => runs.run(options)
    :review(options) => review.print(options)
    :sign(options) => handover.sign(options)
    :release(options) => handover.release(options)
    :notice(options) => notices.print(options)
  } catch stop {
    io.report(stop.exit_code, "allocate: {system.unquoted_line(stop.message)}")
  }
}

// ---- What a run needs of its input

// A run starts no program and writes nothing unless both files were read, and neither stops in the
// middle of a line.
claim before store.lock(_) { has_whole_input() }
claim before programs.run_all(_, _) { has_whole_input() }

spec fn has_whole_input() -> Bool {
  io.read.calls.size == 2 and every io.read(_, _) returned contents {
    contents.is_empty() or contents[contents.size - 1] == '\n'
  }
}

// Nor does it unless the shorts file has a row for each series in which contracts are assigned.
claim before store.lock(_) { has_every_assigned_series() }
claim before programs.run_all(_, _) { has_every_assigned_series() }

spec fn has_every_assigned_series() -> Bool {
  last batch.read_shorts(_) returned shorts
    and last input.read_batch returned all_series
    and every series in all_series {
      every assignment in series.assignments {
        assignment.contracts == 0 or any key in shorts.keys() { key.0 == series.name }
      }
    }
}

// Nor unless each series that --only names is in the batch.
claim before store.lock(_) { has_known_names() }
claim before programs.run_all(_, _) { has_known_names() }

spec fn has_known_names() -> Bool {
  last cli.read<Command>(_, _, _, _, _) returned :run(options)
    and last input.read_batch returned all_series
    and selection.are_known(options.only, all_series)
}

// No program is run for a series that wasn't asked for.
claim before programs.run_all(jobs, _) {
  last cli.read<Command>(_, _, _, _, _) returned :run(options)
    and every job in jobs { is_asked_for(options.only, job.series) }
}

// ---- What any command may save

// Only a command that has locked the folder writes there, and only by saving its results. That says
// nothing about what the members' programs do.
claim never uses files except [
  files.read,
  store.lock,
  store.lock_existing,
  store.peek,
  Locked.load,
  Locked.save,
  exec.start,
]

// What's saved has every series, allocation, sign-off and release that was saved before.
claim before Locked.save(locked, saved) {
  last Locked.load(locked) returned loaded
    and if loaded is some(was) { keeps_allocations(was, saved) }
}

// Nothing joins an earlier release. With the claim above, that means that a release never changes.
claim before Locked.save(locked, saved) {
  last Locked.load(locked) returned loaded
    and if loaded is some(was) { keeps_releases_closed(was, saved) }
}

// A sign-off or a release is made from the results as they were loaded, and is all that's changed.
claim before Locked.save(locked, saved) {
  if Results.sign called {
    last Locked.load(locked) returned loaded
      and last Results.sign(_, member, sign_off) returned _
      and loaded is some(was)
      and is_sign_off_of(was, saved, member, sign_off)
  }
}

claim before Locked.save(locked, saved) {
  if Results.release called {
    last Locked.load(locked) returned loaded
      and last Results.release returned number
      and loaded is some(was)
      and is_release_of(was, saved, number)
  }
}

// Any other save leaves the finalized series unchanged, and signs off and releases nothing.
claim before Locked.save(locked, saved) {
  Results.sign called
    or Results.release called
    or (last Locked.load(locked) returned loaded and match loaded {
      some(was) => keeps_outcomes(was, saved) and adds_only_fresh(was, saved)
      none => every_share(saved, is_fresh)
    })
}

// ---- What a run saves

// Each series in the batch was finalized before, from the same input, or is settled from the
// endings of its own jobs, or wasn't asked for and is held back, with any reasons that it had.
claim before Locked.save(_, saved) {
  Results.sign called
    or Results.release called
    or (last cli.read<Command>(_, _, _, _, _) returned :run(options)
      and last input.read_batch returned all_series
      and last Locked.load returned loaded
      and last programs.run_all(jobs, _) returned endings
      and is_batch_done(all_series, options.only, loaded, jobs, endings, saved))
}

spec fn is_batch_done(
  all_series: [Series],
  only: [Text],
  loaded: Results?,
  jobs: [Job],
  endings: [Ending],
  saved: Results,
) -> Bool {
  pending = all_series.filter(series => {
    is_asked_for(only, series.name) and not was_finalized(loaded, series.name)
  })

  settling.are_jobs_for(jobs, pending)
    and settling.are_settled(saved, pending, endings)
    and every series in all_series {
      if was_finalized(loaded, series.name) {
        saved.series.get(series.name) is some(outcome) and is_finalized_as(outcome, series)
      } else if not is_asked_for(only, series.name) {
        saved.series.get(series.name) is some(:held_back(_))
          and keeps_reasons(loaded, saved, series.name)
      }
    }
}

spec fn keeps_reasons(loaded: Results?, saved: Results, name: Str) -> Bool {
  if loaded is some(was) and was.series.has(name) { saved.series.get(name) == was.series.get(name) }
}

spec fn was_finalized(loaded: Results?, name: Str) -> Bool {
  loaded is some(results) and results.series.get(name) is some(:finalized(_))
}
