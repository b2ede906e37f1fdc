// The notice command, which prints what the members are sent for a release.
import csv
import ./command_line { NoticeOptions }
import ./lottery { Seed }
import ./positions { Allocation }
import ./results { Results, every_share }
import ./shares { Share, is_as_drawn }
import ./stops { Stop }
import ./store

// One member's part of one series. It lists only the accounts that get contracts.
data Part { accounts: Allocation, seed: Seed? }

// The parts, by member and series.
type Notice = Map<(Text, Text), Part>

// The results were altered after this draw was released.
data WrongDraw { series: Text, member: Text }

pub fn print(options: NoticeOptions) -> u8 {
  (path, number) = (options.results.path(), options.release)
  results = store.peek(path)
  notice = collect(results, number, options.member) catch draw {
    fail store.damaged(path, "{draw.member}'s draw in {draw.series} doesn't match its seed")
  }

  if notice.is_empty() {
    whose = if options.member is some(member) { " for {member}" } else { "" }
    fail Stop { message: "there's no release {number}{whose}" }
  }

  stops.print(to_csv(number, notice), "the notice is incomplete")
  0
}

// Returns the member's parts of the release, or everyone's. It's empty if there are none.
fn collect(results: Results, release: Int, only_member: Text?) -> Notice {
  // Each part comes from that member's own share, in that series and this release.
  claim if succeeds {
    every (member, series), part in result {
      results.series.get(series) is some(:finalized(finalized)) and any share in finalized.shares {
        is_wanted(share, release, only_member)
          and share.assignment.member == member
          and is_part_of(part, share)
      }
    }
  }

  // No share is left out.
  claim if succeeds {
    every series, outcome in results.series {
      if outcome is :finalized(finalized) {
        every share in finalized.shares {
          if is_wanted(share, release, only_member) {
            result.has((share.assignment.member, series))
          }
        }
      }
    }
  }

  claim succeeds == every_share(results, share => {
    not is_wanted(share, release, only_member) or share.fallback is none or is_as_drawn(share)
  })

  var notice = Notice()
  results.each_share((series, share) => {
    member = share.assignment.member
    if share.release == release and (only_member is none or only_member == member) {
      if share.is_wrong_draw() { fail WrongDraw { series, member } }
      notice[(member, series)] = part_of(share)
    }
  })

  notice
}

spec fn is_wanted(share: Share, release: Int, only_member: Text?) -> Bool {
  share.release == release and if only_member is some(member) { share.assignment.member == member }
}

spec fn is_part_of(part: Part, share: Share) -> Bool {
  opaque
  part.seed == share.fallback?.seed
    and part.accounts.values().sum() == share.assignment.contracts
    and every account, contracts in part.accounts {
      share.assignment.shorts.has(account)
        and contracts > 0
        and share.allocation.get(account) == contracts
    }
}

fn part_of(share: Share) -> Part {
  claim is_part_of(result, share)

  Part {
    accounts: share.allocation.filter((_, contracts) => contracts > 0),
    seed: share.fallback?.seed,
  }
}

fn to_csv(release: Int, take notice: Notice) -> Text {
  var writer = csv.Writer.for_programs(',', line_ending: :lf)
  writer.write_row(["release", "series", "member", "account", "contracts", "seed"])
  for ((member, series), part) in notice.into_list().sorted_by(entry => entry.0) {
    seed = if part.seed is some(number) { "{number}" } else { "" }
    for account in part.accounts.keys().sorted() {
      writer.write_row(["{release}", series, member, account, "{part.accounts[account]}", seed])
    }
  }

  writer.take_text()
}
