// What the members are sent for a release.
import csv
import ./lottery { Seed }
import ./positions { Allocation }
import ./results { Results }
import ./shares { Share }

// One member's part of one series. It lists only the accounts that get contracts.
pub data Part { accounts: Allocation, seed: Seed? }

// The parts, by member and series.
pub type Notice = Map<(Text, Text), Part>

// The results were altered after this draw was released.
pub data WrongDraw { series: Text, member: Text }

// Returns the member's parts of the release, or everyone's. It's empty if there are none.
pub fn collect(results: Results, release: Int, only_member: Text?) -> Notice {
  var notice = Notice()
  results.each_share((series, share) => {
    member = share.assignment.member
    if share.release == release and (only_member is none or only_member == member) {
      if share.is_wrong_draw() { fail WrongDraw { series, member } }
      notice[(member, series)] = part_of(share)
    }
  })

  notice
}

fn part_of(share: Share) -> Part {
  Part {
    accounts: share.allocation.filter((_, contracts) => contracts > 0),
    seed: share.fallback?.seed,
  }
}

pub fn to_csv(release: Int, take notice: Notice) -> Text {
  var writer = csv.Writer.for_programs(',', line_ending: :lf)
  writer.write_row(["release", "series", "member", "account", "contracts", "seed"])
  for ((member, series), part) in notice.into_list().sorted_by(entry => entry.0) {
    seed = if part.seed is some(number) { "{number}" } else { "" }
    for account in part.accounts.keys().sorted() {
      writer.write_row(["{release}", series, member, account, "{part.accounts[account]}", seed])
    }
  }

  writer.take_text()
}
