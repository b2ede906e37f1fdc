// The command line. README.md describes the commands, their files and their exit codes.
import cli
import exec
import io
import sockets
import system
import tasks
import ./batch { Series }
import ./handover
import ./input
import ./notices
import ./programs { Ending, Job }
import ./results {
  Results, adds_only_fresh, every_share, is_finalized_as, is_release_of, is_sign_off_of,
  keeps_allocations, keeps_releases_closed, keeps_outcomes,
}
import ./review
import ./selection { Selection, is_asked_for }
import ./settling
import ./shares { SignOff, is_fresh }
import ./stops { Stop, needs_attention }
import ./store { Locked }

// Divides assigned option contracts among each clearing member's customers.
type Command =
  | run(RunOptions)          // run the members' programs, and finalize each series
  | review(ReviewOptions)    // list the allocations, and check the random ones against their seeds
  | sign(SignOptions)        // sign off a member's random allocations
  | release(ReleaseOptions)  // put every allocation that's ready into a new release
  | notice(NoticeOptions)    // print a release's allocations as CSV

data RunOptions {
  assignments: cli.File,   // CSV with the columns series, member, contracts and, ideally, open
  shorts: cli.File,        // CSV with the columns series, member, account and contracts
  programs: cli.File,      // has each member's program, under the member's name
  results: cli.File,       // where to keep this batch's results
  timeout: Timeout = 30s,  // the time limit for each run of a program
  jobs: Jobs = 4,          // how many programs to run at once
  only: List<Text>,        // run only this series' programs
}

data ReviewOptions {
  results: cli.File,  // where a run kept its results
  exceptions: Bool,   // list only held-back series, and draws that are unsigned or wrong
}

data SignOptions {
  results: cli.File,     // where a run kept its results
  member: Text,          // whose draws to sign off
  by: batch.SeriesName,  // who checked them
}

data ReleaseOptions {
  results: cli.File,  // where a run kept its results
}

data NoticeOptions {
  results: cli.File,  // where a run kept its results
  release: Int,       // the release's number
  member: Text?,      // print only this member's part
}

type Timeout = Duration where it > 0s, "must be more than 0s"
type Jobs = Int where it >= 1

Command is cli.Cli

RunOptions is cli.Cli {
  programs as "--programs FOLDER"
  results as "--results FOLDER"
  timeout as "--timeout DURATION"
  only as "--only SERIES"
}

ReviewOptions is cli.Cli { results as "--results FOLDER" }

SignOptions is cli.Cli {
  results as "--results FOLDER", member as "--member NAME", by as "--by NAME"
}

ReleaseOptions is cli.Cli { results as "--results FOLDER" }
NoticeOptions is cli.Cli { results as "--results FOLDER", member as "--member NAME" }

// Only a command that has locked the folder writes there, and only by saving its results. That says
// nothing about what the members' programs do.
claim never uses files except [
  files.read,
  store.lock,
  store.lock_existing,
  store.peek,
  Locked.load,
  Locked.save,
  exec.start,
]

// A run starts no program and writes nothing unless both files were read, and neither stops in the
// middle of a line.
claim before store.lock(_) { has_whole_input() }
claim before programs.run_all(_, _) { has_whole_input() }

spec fn has_whole_input() -> Bool {
  io.read.calls.size == 2 and every io.read(_, _) returned contents {
    contents.is_empty() or contents[contents.size - 1] == '\n'
  }
}

// Nor does it unless the shorts file has a row for each series in which contracts are assigned.
claim before store.lock(_) { has_every_assigned_series() }
claim before programs.run_all(_, _) { has_every_assigned_series() }

spec fn has_every_assigned_series() -> Bool {
  last batch.read_shorts(_) returned shorts
    and last input.read_batch returned all_series
    and every series in all_series {
      every assignment in series.assignments {
        assignment.contracts == 0 or any key in shorts.keys() { key.0 == series.name }
      }
    }
}

// What's saved has every series, allocation, sign-off and release that was saved before.
claim before Locked.save(locked, saved) {
  last Locked.load(locked) returned loaded
    and if loaded is some(was) { keeps_allocations(was, saved) }
}

// Nothing joins an earlier release. With the claim above, that means that a release never changes.
claim before Locked.save(locked, saved) {
  last Locked.load(locked) returned loaded
    and if loaded is some(was) { keeps_releases_closed(was, saved) }
}

// A sign-off or a release is made from the results as they were loaded, and is all that's changed.
claim before Locked.save(locked, saved) {
  if Results.sign called {
    last Locked.load(locked) returned loaded
      and last Results.sign(_, member, sign_off) returned _
      and loaded is some(was)
      and is_sign_off_of(was, saved, member, sign_off)
  }
}

claim before Locked.save(locked, saved) {
  if Results.release called {
    last Locked.load(locked) returned loaded
      and last Results.release returned number
      and loaded is some(was)
      and is_release_of(was, saved, number)
  }
}

// Any other save leaves the finalized series unchanged, and signs off and releases nothing.
claim before Locked.save(locked, saved) {
  Results.sign called
    or Results.release called
    or (last Locked.load(locked) returned loaded and match loaded {
      some(was) => keeps_outcomes(was, saved) and adds_only_fresh(was, saved)
      none => every_share(saved, is_fresh)
    })
}

// A run starts no program and writes nothing unless each series that --only names is in the batch.
claim before store.lock(_) { has_known_names() }
claim before programs.run_all(_, _) { has_known_names() }

spec fn has_known_names() -> Bool {
  last cli.read<Command>(_, _, _, _, _) returned :run(options)
    and last input.read_batch returned all_series
    and selection.are_known(options.only, all_series)
}

// No program is run for a series that wasn't asked for.
claim before programs.run_all(jobs, _) {
  last cli.read<Command>(_, _, _, _, _) returned :run(options)
    and every job in jobs { is_asked_for(options.only, job.series) }
}

// Each series in the batch was finalized before, from the same input, or is settled from the
// endings of its own jobs, or wasn't asked for and is held back, with any reasons that it had.
claim before Locked.save(_, saved) {
  Results.sign called
    or Results.release called
    or (last cli.read<Command>(_, _, _, _, _) returned :run(options)
      and last input.read_batch returned all_series
      and last Locked.load returned loaded
      and last programs.run_all(jobs, _) returned endings
      and is_batch_done(all_series, options.only, loaded, jobs, endings, saved))
}

spec fn is_batch_done(
  all_series: [Series],
  only: [Text],
  loaded: Results?,
  jobs: [Job],
  endings: [Ending],
  saved: Results,
) -> Bool {
  pending = all_series.filter(series => {
    is_asked_for(only, series.name) and not was_finalized(loaded, series.name)
  })

  settling.are_jobs_for(jobs, pending)
    and settling.are_settled(saved, pending, endings)
    and every series in all_series {
      if was_finalized(loaded, series.name) {
        saved.series.get(series.name) is some(outcome) and is_finalized_as(outcome, series)
      } else if not is_asked_for(only, series.name) {
        saved.series.get(series.name) is some(:held_back(_))
          and keeps_reasons(loaded, saved, series.name)
      }
    }
}

spec fn keeps_reasons(loaded: Results?, saved: Results, name: Str) -> Bool {
  if loaded is some(was) and was.series.has(name) { saved.series.get(name) == was.series.get(name) }
}

spec fn was_finalized(loaded: Results?, name: Str) -> Bool {
  loaded is some(results) and results.series.get(name) is some(:finalized(_))
}

fn main() -> u8 {
  command = cli.read<Command>("allocate") catch e { return cli.report(e) }
  match command {
    :run(options) => run(options)
    :review(options) => print_review(options.results.path(), options.exceptions)
    :sign(options) => sign(options)
    :release(options) => release(options.results.path())
    :notice(options) => print_notice(options)
  } catch stop {
    io.report(stop.exit_code, "allocate: {system.unquoted_line(stop.message)}")
  }
}

// A signal stops the programs but not the run, which still has to settle and save every series.
fn run(options: RunOptions) -> u8 {
  (exit_code, signal) =
    sockets.until_signal([:int, :term, :hup], forever, () => finalize_batch(options))

  // A shell expects a program to end by the signal that it received.
  if signal is some(received) { Signals.exit_with_signal(received) }
  exit_code
}

fn finalize_batch(options: RunOptions) -> u8 {
  all_series = input.read_batch(options.assignments.path(), options.shorts.path(), options.only)
  path = options.results.path()
  locked = store.lock(path)
  var results = locked.load() else Results.new()
  input.refuse_other_batch(all_series, results, path)

  // A series that's skipped was finalized from this input, and settling the rest leaves it so.
  spec before = results
  prove every series in all_series {
    if results.series.get(series.name) is some(outcome) and outcome is :finalized(_) {
      is_finalized_as(outcome, series)
    }
  }

  selected = Selection(options.only)
  settling.enter_all(edit results, all_series, selected)
  pending = all_series.filter(series => {
    selected.has(series.name) and not results.is_finalized(series.name)
  })

  prove batch.has_distinct_names(pending)
  settling.settle_all(edit results, pending, run_programs(pending, options))
  prove keeps_outcomes(before, results)
  prove every series in all_series {
    if before.is_finalized(series.name) {
      results.series.get(series.name) is some(outcome) and is_finalized_as(outcome, series)
    }
  }

  tasks.uncanceled(forever, () => {
    locked.save(results)
    stops.print_summary("{review.summary(results)}\n", "the results were saved")
  })

  if results.held_count() == 0 { 0 } else { needs_attention }
}

fn sign(options: SignOptions) -> u8 {
  claim before Results.sign(_, member, _) { member == options.member }

  member = options.member
  locked = store.lock_existing(options.results.path())
  var results = locked.load_existing()
  signed = results.sign(member, SignOff { by: options.by.trim(), at: Clock.now() })
  refused = handover.log_wrong_draws(results, share => {
    share.assignment.member == member and share.is_unsigned_draw()
  })

  if signed == 0 and refused == 0 { fail Stop { message: "{member} has no unsigned draw" } }

  if signed > 0 { locked.save(results) }
  stops.print_summary("{member}: {signed} signed off\n", "{signed} signed off")
  if refused == 0 { 0 } else { needs_attention }
}

fn release(path: Path) -> u8 {
  // A release is only announced once it's saved.
  claim before stops.print_summary(_, _) {
    last Results.release returned number and (number is none or Locked.save returned _)
  }

  locked = store.lock_existing(path)
  var results = locked.load_existing()
  released = results.release()
  _ = handover.log_wrong_draws(results, share => share.release is none)

  (waiting, held) = (handover.count_unreleased(results), results.held_count())
  remaining = "draws waiting: {waiting}, series held back: {held}\n"
  if released is some(number) {
    locked.save(results)

    // Asking again won't give this number, and staff need it for the notices.
    stops.print_summary(
      handover.describe_release(results, number) + remaining,
      "release {number} was saved",
    )
  } else {
    stops.print_summary("nothing to release\n{remaining}", "there was nothing to release")
  }

  if waiting == 0 and held == 0 { 0 } else { needs_attention }
}

fn print_review(path: Path, only_exceptions: Bool) -> u8 {
  results = store.peek(path)
  report = review.report(results, only_exceptions)
  stops.print(report.text, "the report is incomplete")
  if results.held_count() == 0 and report.wrong_draws == 0 { 0 } else { needs_attention }
}

fn print_notice(options: NoticeOptions) -> u8 {
  (path, number) = (options.results.path(), options.release)
  results = store.peek(path)
  notice = notices.collect(results, number, options.member) catch draw {
    fail store.damaged(path, "{draw.member}'s draw in {draw.series} doesn't match its seed")
  }

  if notice.is_empty() {
    whose = if options.member is some(member) { " for {member}" } else { "" }
    fail Stop { message: "there's no release {number}{whose}" }
  }

  stops.print(notices.to_csv(number, notice), "the notice is incomplete")
  0
}

fn run_programs(all_series: [Series], options: RunOptions) -> List<Ending> {
  limits = programs.Options {
    folder: options.programs.path(),
    max_running: options.jobs,
    timeout: options.timeout,
  }

  programs.run_all(settling.jobs_for(all_series), limits)
}
