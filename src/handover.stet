// The sign and release commands, by which staff hand the allocations over to the members.
import logging
import ./command_line { ReleaseOptions, SignOptions }
import ./results { Results }
import ./shares { ReleaseNumber, Share, SignOff }
import ./stops { Stop, needs_attention }
import ./store { Locked }

pub fn sign(options: SignOptions) -> u8 {
  claim before Results.sign(_, member, _) { member == options.member }

  member = options.member
  locked = store.lock_existing(options.results.path())
  var results = locked.load_existing()
  signed = results.sign(member, SignOff { by: options.by.trim(), at: Clock.now() })
  refused = log_wrong_draws(results, share => {
    share.assignment.member == member and share.is_unsigned_draw()
  })

  if signed == 0 and refused == 0 { fail Stop { message: "{member} has no unsigned draw" } }

  if signed > 0 { locked.save(results) }
  stops.print_summary("{member}: {signed} signed off\n", "{signed} signed off")
  if refused == 0 { 0 } else { needs_attention }
}

pub fn release(options: ReleaseOptions) -> u8 {
  // A release is only announced once it's saved.
  claim before stops.print_summary(_, _) {
    last Results.release returned number and (number is none or Locked.save returned _)
  }

  locked = store.lock_existing(options.results.path())
  var results = locked.load_existing()
  released = results.release()
  _ = log_wrong_draws(results, share => share.release is none)

  (waiting, held) = (count_unreleased(results), results.held_count())
  remaining = "draws waiting: {waiting}, series held back: {held}\n"
  if released is some(number) {
    locked.save(results)

    // Asking again won't give this number, and staff need it for the notices.
    stops.print_summary(describe_release(results, number) + remaining, "release {number} was saved")
  } else {
    stops.print_summary("nothing to release\n{remaining}", "there was nothing to release")
  }

  if waiting == 0 and held == 0 { 0 } else { needs_attention }
}

// Logs each of the chosen shares that doesn't match its seed, and returns how many there are.
fn log_wrong_draws(results: Results, is_chosen: fn(Share) -> Bool) -> Int {
  var count = 0
  results.each_share((series, share) => {
    if share.fallback is some(fallback) and is_chosen(share) and share.is_wrong_draw() {
      logging.error("draw doesn't match its seed", [
        ("series", "{series}"),
        ("member", "{share.assignment.member}"),
        ("seed", "{fallback.seed}"),
      ])
      count += 1
    }
  })

  count
}

// Once all that's ready has been released, only draws are left.
fn count_unreleased(results: Results) -> Int {
  var count = 0
  results.each_share((_, share) => if share.release is none { count += 1 })
  count
}

// Says how many series each member has in the release.
fn describe_release(results: Results, number: ReleaseNumber) -> Text {
  var counts = Map<Text, Int>()
  results.each_share((_, share) => {
    if share.release == number { counts.increment(share.assignment.member) }
  })

  var text = "release {number}\n"
  for (member, count) in counts.into_list().sorted() { text.add("  {member}: {count} series\n") }
  text
}
