// What staff are told as they sign off draws.
import logging
import ./results { Results }
import ./shares { Share }

// Logs each of the chosen shares that doesn't match its seed, and returns how many there are.
pub fn log_wrong_draws(results: Results, is_chosen: fn(Share) -> Bool) -> Int {
  var count = 0
  results.each_share((series, share) => {
    if share.fallback is some(fallback) and is_chosen(share) and share.is_wrong_draw() {
      logging.error("draw doesn't match its seed", [
        ("series", "{series}"),
        ("member", "{share.assignment.member}"),
        ("seed", "{fallback.seed}"),
      ])
      count += 1
    }
  })

  count
}
