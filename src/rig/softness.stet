// Whether the actor is sharp, and the take that counts when they aren't.
part of rig

// How the lens is really set, whatever the motors believe.
pub fn Rig.setting(self) -> Setting {
  @lens.setting(
    @motor(:focus).gear.position,
    @motor(:iris).gear.position,
    @motor(:zoom).gear.position,
  )
}

// Whether the actor is outside the depth of field, even if someone is hiding them.
pub fn Rig.is_soft(self) -> Bool {
  claim result == (@stage.actor() is some(actor) and not @setting().is_sharp(actor))

  @stage.actor() is some(distance) and not @setting().depth_of_field().has(distance)
}

pub fn Rig.start_take(edit self) { @soft_log = SoftLog() }

// What Rig.tick claims of each millisecond.

// Every millisecond that ends with the actor soft is counted, and no other.
spec fn soft_time_is_counted(before: Rig, after: Rig) -> Bool {
  after.soft_log.total_ms == before.soft_log.total_ms + if after.is_soft() { 1 } else { 0 }
}
