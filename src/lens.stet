// The simulated lens: what its rings really do at each position.
import ./optics { Aperture, Distance, FocalLength, Setting, infinity }

// A ring's position or a length of its travel, in motor steps. The low end stop is at 0.
pub type Steps = Int where 0 <= it <= 100_000
pub type Travel = Steps where it >= 1

// The lens's three rings, each of which has a motor.
pub type Ring = focus | iris | zoom

pub data Lens {
  shortest: FocalLength = 50,
  longest: FocalLength = 100,
  widest: Aperture = 20,
  narrowest: Aperture = 220,
  close_focus: Distance = 500,
  travel: Travel = 6000,  // between each ring's end stops
  slack: Steps = 40,      // how far a motor turns, when it reverses, before its ring moves
}

pub fn Lens.is_possible(self) -> Bool {
  @shortest <= @longest < @close_focus < infinity and @widest <= @narrowest
}

// Where a ring is when the lens comes out of its case.
pub fn Lens.resting_position(self, ring: Ring) -> Steps {
  claim result <= @travel

  match ring {
    :focus => @travel / 2
    :iris | :zoom => 0
  }
}

// Returns how the lens is set when its rings are at these positions.
pub fn Lens.setting(self, focus: Steps, iris: Steps, zoom: Steps) -> Setting {
  Setting {
    focus: @focus_at(focus),
    focal_length: FocalLength.of(@in_even_ratios(@shortest, @longest, zoom)) else past_a_stop(),
    aperture: Aperture.of(@in_even_ratios(@widest, @narrowest, iris)) else past_a_stop(),
  }
}

// An ideal ring would turn in step with 1 / distance. This one's cam also spreads out the far
// distances, as a cine lens's does, so a controller needs marks along the way to get it right.
pub fn Lens.focus_at(self, position: Steps) -> Distance {
  left = 1.0 - F64(position) / F64(@travel)
  cam = left * (3.0 + left) / 4.0
  nearness = cam / F64(@close_focus) + (1.0 - cam) / F64(infinity)
  (1.0 / nearness).round().to_int(1, infinity) else past_a_stop()
}

// On an iris or zoom ring, equal turns multiply the value by equal amounts.
fn Lens.in_even_ratios(self, low: Int, high: Int, position: Steps) -> Int {
  ratio = (F64(high) / F64(low)).pow(F64(position) / F64(@travel))
  (F64(low) * ratio).round().to_int() else past_a_stop()
}

fn past_a_stop() -> never { panic("a ring is always between its end stops") }
