// What staff are told as they sign off draws and release allocations.
import logging
import ./results { Results }
import ./shares { ReleaseNumber, Share }

// Logs each of the chosen shares that doesn't match its seed, and returns how many there are.
pub fn log_wrong_draws(results: Results, is_chosen: fn(Share) -> Bool) -> Int {
  var count = 0
  results.each_share((series, share) => {
    if share.fallback is some(fallback) and is_chosen(share) and share.is_wrong_draw() {
      logging.error("draw doesn't match its seed", [
        ("series", "{series}"),
        ("member", "{share.assignment.member}"),
        ("seed", "{fallback.seed}"),
      ])
      count += 1
    }
  })

  count
}

// Once all that's ready has been released, only draws are left.
pub fn count_unreleased(results: Results) -> Int {
  var count = 0
  results.each_share((_, share) => if share.release is none { count += 1 })
  count
}

// Says how many series each member has in the release.
pub fn describe_release(results: Results, number: ReleaseNumber) -> Text {
  var counts = Map<Text, Int>()
  results.each_share((_, share) => {
    if share.release == number { counts.increment(share.assignment.member) }
  })

  var text = "release {number}\n"
  for (member, count) in counts.into_list().sorted() { text.add("  {member}: {count} series\n") }
  text
}
