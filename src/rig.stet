// The whole simulation. It uses no clock or network, and moves on one millisecond at a time.
import ./lens { Lens }
import ./optics { Setting }

pub type Rig {
  pub readonly time: Int = 0,  // milliseconds since the start
  pub readonly lens: Lens = Lens {},
}

pub fn Rig.new() -> Rig { Rig {} }

// Lets one millisecond pass.
pub fn Rig.tick(edit self) { @time += 1 }

// How the lens is really set, whatever the motors believe.
pub fn Rig.setting(self) -> Setting {
  @lens.setting(
    @lens.resting_position(:focus),
    @lens.resting_position(:iris),
    @lens.resting_position(:zoom),
  )
}
