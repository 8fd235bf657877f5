// Limits each crew's new writes. Every write leaves a receipt, so a scanner that's stuck in a loop
// could otherwise fill everyone's disk.
import server/rate
import server/slots
import ./names { Crew }
import ./writes { Reply }

// The upper bound is the most that a rate limit can count.
pub type WritesPerHour = Int where 1 <= it <= 0x7fff_ffff

// Runs `save`, and counts it if its reply is a first one. That isn't known until it's saved, so a
// crew may have only as many writes under way as are left in its quota, and the rest wait to see
// how those end. Returns none, without running `save`, if the quota is used up or the task is
// canceled.
pub fn run_within<E>(limit: WritesPerHour, crew: Crew, save: fn() -> Reply fails E) -> Text? {
  quota = rate.Rate { name: "writes", n: limit, per: 1h }
  slots.run_when_free("quota {crew}", () => writes_left(quota, crew), forever, () => {
    reply = save()
    if reply.is_first { _ = rate.spend(quota, crew, 1) }  // The slot has kept room for it.
    reply.text
  })
}

// Returns none once the quota is used up.
fn writes_left(quota: rate.Rate, crew: Crew) -> Int? {
  left = rate.remaining(quota, crew).n
  if left > 0 { left } else { none }
}
