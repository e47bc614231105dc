// Spreads a change over a time.

// Milliseconds, up to a day.
pub type Millis = Int where 0 <= it <= 86_400_000

// An eased change gathers speed for the first half of its time, and loses it in the second.
pub type Curve = even | eased

pub data Timing { duration: Millis, curve: Curve }

pub type Ramp { pub readonly duration: Millis, pub readonly time_left: Millis }
  where time_left <= duration

pub fn Ramp.new(duration: Millis) -> Ramp { Ramp { duration, time_left: duration } }

pub spec fn Ramp.elapsed(self) -> Int { @duration - @time_left }

// Lets one millisecond pass.
pub fn Ramp.tick(edit self) {
  if @time_left > 0 { @time_left -= 1 }
}

// How much of `whole` is done after `ms` of `time`, rounded down.
pub spec fn share_done(whole: Int, curve: Curve, ms: Int, time: Int) -> Int {
  opaque

  if ms >= time or time <= 0 { return whole }
  match curve {
    :even => whole * ms / time
    :eased => whole * eased_parts(ms, time) / (time * time)
  }
}

// When a fraction u of its time has passed, an eased change has done 2u^2 of its way, and from
// halfway on it has 2(1 - u)^2 left. This is what's done, out of `time` squared.
spec fn eased_parts(ms: Int, time: Int) -> Int {
  if 2 * ms <= time { 2 * ms * ms } else { time * time - 2 * (time - ms) * (time - ms) }
}

// A change never goes backward. One that has the time for its top speed never asks for more than
// that speed, in the next millisecond or in all that are left after it.
pub proof fn keeps_to(speed: Int, whole: Int, curve: Curve, ms: Int, time: Int) {
  require whole >= 0, 0 <= ms < time
  require (if curve is :eased { 2 * whole } else { whole }) <= speed * time
  claim 0 <= share_done(whole, curve, ms + 1, time) - share_done(whole, curve, ms, time) <= speed
  claim whole - share_done(whole, curve, ms + 1, time) <= speed * (time - ms - 1)

  if curve is :eased {
    now = eased_parts(ms, time)
    next = eased_parts(ms + 1, time)
    all = time * time
    prove 0 <= now <= next <= all

    // The curve is never steeper than twice its average, which is `time` parts a millisecond.
    prove next - now <= 2 * time
    prove all - next <= 2 * time * (time - ms - 1)
    shares_differ(whole, now, next, all, speed)
    shares_differ(whole, next, all, all, speed * (time - ms - 1))
  } else {
    shares_differ(whole, ms, ms + 1, time, speed)
    shares_differ(whole, ms + 1, time, time, speed * (time - ms - 1))
  }
}

// Rounding two shares down doesn't take them farther apart than a whole number that they're within.
proof fn shares_differ(whole: Int, less: Int, more: Int, all: Int, by_at_most: Int) {
  require whole >= 0, all > 0, 0 <= less <= more, whole * (more - less) <= by_at_most * all
  claim 0 <= whole * more / all - whole * less / all <= by_at_most
}

// Returns how much of `whole` is still to come. It rounds up, so the change never ends early.
pub fn Ramp.share_left(self, whole: u32, curve: Curve = :even) -> Int {
  claim result == whole - share_done(whole, curve, @elapsed(), @duration)
  claim 0 <= result <= whole
  claim (result == 0) == (@time_left == 0 or whole == 0)

  if @time_left == 0 { return 0 }
  match curve {
    :even => (Int(whole) * @time_left).ceil_div(@duration)
    :eased => {
      // A day squared fits in an Int, but its product with `whole` may not.
      parts = @duration * @duration
      elapsed = @duration - @time_left
      parts_left = if elapsed < @time_left {
        parts - 2 * elapsed * elapsed
      } else {
        2 * @time_left * @time_left
      }

      Int(whole).mul_div(parts_left, parts, :ceiling) else never
    }
  }
}
