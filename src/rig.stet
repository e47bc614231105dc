// The whole simulation. It uses no clock or network, and moves on one millisecond at a time.
import ./gear { Gear }
import ./lens { Lens, Ring }
import ./motor { Motor }
import ./optics { Setting }

pub type Rig {
  pub readonly time: Int = 0,  // milliseconds since the start
  pub readonly lens: Lens,
  motors: [Motor; 3],  // in the order of Ring
}
  // Every motor is geared to the lens that's mounted now.
  claim every each in @motors {
    each.gear.travel == @lens.travel and each.gear.slack == @lens.slack
  }

pub fn Rig.new() -> Rig { Rig { lens: Lens {}, motors: motors_for(Lens {}) } }

fn motors_for(mounted: Lens) -> [Motor; 3] {
  [motor_for(mounted, :focus), motor_for(mounted, :iris), motor_for(mounted, :zoom)]
}

fn motor_for(mounted: Lens, ring: Ring) -> Motor {
  Motor(Gear(mounted.travel, mounted.slack, mounted.resting_position(ring)))
}

pub fn Rig.motor(self, ring: Ring) -> Motor { @motors[Int(ring)] }

// Changes the lens, even if it's for one just like it.
pub fn Rig.mount(edit self, mounted: Lens) {
  claim @lens == mounted
  claim every ring: Ring { @motor(ring).state is :uncalibrated }

  self = Rig { time: @time, lens: mounted, motors: motors_for(mounted) }
}

pub fn Rig.calibrate(edit self, ring: Ring) { @motors[Int(ring)].calibrate() }

// Lets one millisecond pass.
pub fn Rig.tick(edit self) {
  @time += 1
  for edit each in @motors { each.tick() }
}

// How the lens is really set, whatever the motors believe.
pub fn Rig.setting(self) -> Setting {
  @lens.setting(
    @motor(:focus).gear.position,
    @motor(:iris).gear.position,
    @motor(:zoom).gear.position,
  )
}
