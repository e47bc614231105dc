// Distances, and which of them a lens renders sharp.

// One kilometer, which is as good as infinity for a film lens.
pub const infinity = 1_000_000

// Millimeters from the camera's sensor.
pub type Distance = Int where 1 <= it <= infinity

// Millimeters.
pub type FocalLength = Int where 1 <= it <= 2000

// An f-number in tenths, so 28 is f/2.8.
pub type Aperture = Int where 5 <= it <= 640

// A point looks sharp while its blur is at most 1/40 mm wide, the usual figure for Super 35.
const blur_circles_per_mm = 40

// How a lens is set at one moment.
pub data Setting { focus: Distance, focal_length: FocalLength, aperture: Aperture }

// The nearest and the farthest sharp distances.
pub data DepthOfField { near: Distance, far: Distance }

pub fn DepthOfField.has(self, distance: Distance) -> Bool { @near <= distance <= @far }

// Whether a point at this distance blurs to at most 1/40 mm. With focal length f, f-number N and
// focus at s, a thin lens blurs it to f² |distance - s| / (N distance |s - f|).
pub spec fn Setting.is_sharp(self, distance: Distance) -> Bool {
  40 * 10 * @focal_length * @focal_length * (distance - @focus).abs()
    <= @aperture * distance * (@focus - @focal_length).abs()
}

// Uses the thin-lens formulas, and rounds inward so that nothing soft is called sharp.
pub fn Setting.depth_of_field(self) -> DepthOfField {
  claim result.near <= @focus <= result.far
  claim every distance: Distance {
    (result.near <= distance <= result.far) == @is_sharp(distance)
  }

  // These are the hyperfocal distance and the distance past the lens's focal point, both times the
  // aperture to keep them whole numbers.
  hyperfocal = @focal_length * @focal_length * blur_circles_per_mm * 10
  reach = (@focus - @focal_length).abs() * @aperture

  near = (@focus * hyperfocal).ceil_div(hyperfocal + reach)
  if reach >= hyperfocal { return DepthOfField { near, far: infinity } }
  DepthOfField { near, far: min(@focus * hyperfocal / (hyperfocal - reach), infinity) }
}
