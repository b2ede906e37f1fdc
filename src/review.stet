// The review command, and the report that it prints for operations staff.
import printf
import unicode
import ./command_line { ReviewOptions }
import ./results { Outcome, Results }
import ./shares { Share }
import ./stops { needs_attention }
import ./store

pub fn print(options: ReviewOptions) -> u8 {
  results = store.peek(options.results.path())
  report = report_on(results, options.exceptions)
  stops.print(report.text, "the report is incomplete")
  if results.held_count() == 0 and report.wrong_draws == 0 { 0 } else { needs_attention }
}

data Report { text: Text = "", wrong_draws: Int = 0 }

// Lists every series, or only what needs attention. Either way, it draws each random allocation
// again from its recorded seed.
fn report_on(results: Results, only_exceptions: Bool) -> Report {
  var report = Report {}
  for name, outcome in results.series { report.add_series(name, outcome, only_exceptions) }
  report.add_line(summary(results))
  if report.wrong_draws > 0 {
    report.add_line("random allocations that don't match their seeds: {report.wrong_draws}")
  }

  report
}

pub fn summary(results: Results) -> Text {
  held_count = results.held_count()
  "{results.series.size - held_count} series finalized, {held_count} held back"
}

fn Report.add_series(edit self, name: Str, outcome: Outcome, only_exceptions: Bool) {
  match outcome {
    :finalized(finalized) => {
      var is_listed = false
      for share in finalized.shares {
        is_wrong = share.is_wrong_draw()
        if only_exceptions and not is_wrong and not share.is_unsigned_draw() { continue }

        if not is_listed { @add_line("{name}: finalized") }
        is_listed = true
        @add_share(share, is_wrong)
      }

      if not is_listed { return }
    }
    :held_back(held) => {
      @add_line("{name}: HELD BACK")
      for reason in held.reasons { @add_line("  {reason}") }
    }
  }

  @add_line("")
}

fn Report.add_share(edit self, share: Share, is_wrong: Bool) {
  heading = "  {share.assignment.member}: {share.assignment.contracts} assigned"
  match share.fallback {
    none => @add_line("{heading}, allocated by its program")
    some(fallback) => {
      @add_line("{heading}, allocated at RANDOM with seed {fallback.seed} ({fallback.cause})")
      if is_wrong {
        @add_line("    WRONG: that seed gives a different allocation")
        @wrong_draws += 1
      }
    }
  }

  if share.sign_off is some(sign_off) { @add_line("    signed off by {sign_off.by}") }
  if share.release is some(number) { @add_line("    in release {number}") }

  var rows: List<List<Text>> = [["account", "short", "allocated"]]
  for account, short in share.assignment.shorts {
    // A program may leave out an account that gets nothing.
    rows.push([account, "{short}", "{share.allocation.get(account) else 0}"])
  }

  for line in unicode.format_table(rows, [:left, :right, :right]).lines() {
    @add_line("    {line}")
  }
}

// A cause may quote a program's output, which mustn't control the reader's terminal.
fn Report.add_line(edit self, line: Str) { @text.add("{printf.replace_control_chars(line)}\n") }
