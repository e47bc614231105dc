// Spreads a change over a time.

// Milliseconds, up to a day.
pub type Millis = Int where 0 <= it <= 86_400_000

// An eased change gathers speed for the first half of its time, and loses it in the second.
pub type Curve = even | eased

pub data Timing { duration: Millis, curve: Curve }

pub type Ramp { pub readonly duration: Millis, pub readonly time_left: Millis }
  where time_left <= duration

pub fn Ramp.new(duration: Millis) -> Ramp { Ramp { duration, time_left: duration } }

pub spec fn Ramp.elapsed(self) -> Int { @duration - @time_left }

// Lets one millisecond pass.
pub fn Ramp.tick(edit self) {
  if @time_left > 0 { @time_left -= 1 }
}

// Returns how much of `whole` is still to come. It rounds up, so the change never ends early.
pub fn Ramp.share_left(self, whole: u32, curve: Curve = :even) -> Int {
  claim 0 <= result <= whole
  claim (result == 0) == (@time_left == 0 or whole == 0)

  if @time_left == 0 { return 0 }
  match curve {
    :even => (Int(whole) * @time_left).ceil_div(@duration)
    :eased => {
      // A day squared fits in an Int, but its product with `whole` may not.
      parts = @duration * @duration
      elapsed = @duration - @time_left
      parts_left = if elapsed < @time_left {
        parts - 2 * elapsed * elapsed
      } else {
        2 * @time_left * @time_left
      }

      Int(whole).mul_div(parts_left, parts, :ceiling) else never
    }
  }
}
