// The report that operations staff read.
import printf
import unicode
import ./results { Outcome, Results }
import ./shares { Share }

pub data Report { text: Text = "", wrong_draws: Int = 0 }

// Lists every series, and draws each random allocation again from its recorded seed.
pub fn report(results: Results) -> Report {
  var report = Report {}
  for name, outcome in results.series { report.add_series(name, outcome) }
  report.add_line(summary(results))
  if report.wrong_draws > 0 {
    report.add_line("random allocations that don't match their seeds: {report.wrong_draws}")
  }

  report
}

pub fn summary(results: Results) -> Text {
  held_count = results.held_count()
  "{results.series.size - held_count} series finalized, {held_count} held back"
}

fn Report.add_series(edit self, name: Str, outcome: Outcome) {
  match outcome {
    :finalized(finalized) => {
      @add_line("{name}: finalized")
      for share in finalized.shares { @add_share(share) }
    }
    :held_back(held) => {
      @add_line("{name}: HELD BACK")
      for reason in held.reasons { @add_line("  {reason}") }
    }
  }

  @add_line("")
}

fn Report.add_share(edit self, share: Share) {
  heading = "  {share.assignment.member}: {share.assignment.contracts} assigned"
  match share.fallback {
    none => @add_line("{heading}, allocated by its program")
    some(fallback) => {
      @add_line("{heading}, allocated at RANDOM with seed {fallback.seed} ({fallback.cause})")
      if share.is_wrong_draw() {
        @add_line("    WRONG: that seed gives a different allocation")
        @wrong_draws += 1
      }
    }
  }

  if share.sign_off is some(sign_off) { @add_line("    signed off by {sign_off.by}") }
  if share.release is some(number) { @add_line("    in release {number}") }

  var rows: List<List<Text>> = [["account", "short", "allocated"]]
  for account, open in share.assignment.shorts {
    // A program may leave out an account that gets nothing.
    rows.push([account, "{open}", "{share.allocation.get(account) else 0}"])
  }

  for line in unicode.format_table(rows, [:left, :right, :right]).lines() {
    @add_line("    {line}")
  }
}

// A cause may quote a program's output, which mustn't control the reader's terminal.
fn Report.add_line(edit self, line: Str) { @text.add("{printf.replace_control_chars(line)}\n") }
