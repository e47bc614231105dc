// Calibrating the motors.
part of rig

pub fn Rig.calibrate(edit self, ring: Ring) {
  claim if (old self).motor(ring).is_calibrating() {
    @motor(ring) == (old self).motor(ring)
  } else {
    @motor(ring).state is :finding_low_stop(_)
  }

  claim @motor(ring).home() == (old self).motor(ring).home() and @changed_only(ring, old self)
  claim if ring is :focus { @plan is :nothing }

  if ring is :focus { @plan = :nothing }
  @motors[Int(ring)].calibrate()
}

fn Rig.reckoning(self, ring: Ring) -> Reckoning fails Refusal {
  @motor(ring).reckoning() else fail :uncalibrated
}

spec fn Rig.is_calibrated(self, ring: Ring) -> Bool { @motor(ring).state is :calibrated(_, _) }

// What Rig.tick claims of each millisecond.

// Left alone, a calibration finishes.
spec fn calibrations_finish(before: Rig, after: Rig) -> Bool {
  every ring: Ring { after.motor(ring).has_searched(10, before.motor(ring)) }
}

// A calibration leaves the ring where it found it.
spec fn calibrations_put_rings_back(before: Rig, after: Rig) -> Bool {
  every ring: Ring {
    if before.motor(ring).is_calibrating() and (ring != :focus or before.plan is :nothing) {
      after.motor(ring).home() == before.motor(ring).home()
    }
  }
}
