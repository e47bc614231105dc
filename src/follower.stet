// Decides which of the rangefinder's sightings are the actor. It gets one each millisecond, and
// never sees the stage itself.
import ./optics { Distance }
import ./ramp { Millis }
import ./rangefinder { Sighting, max_stride }

pub data Follower {
  subject: Distance,  // the distance to focus on
  reach: Distance,    // the nearest that the subject could have got to, since they were last seen
  delay: Millis,

  // Until someone is picked up, `subject` is only where focus was left.
  has_someone: Bool = false,
} where reach <= subject

// Starts with nobody to follow.
pub fn Follower.new(subject: Distance, delay: Millis) -> Follower {
  Follower { subject, reach: subject, delay }
}

// Leaves nobody to follow, and `subject` as it was.
pub fn Follower.wait_for_someone(edit self) { @has_someone = false }

pub fn Follower.see(edit self, sighting: Sighting) {
  // With nobody to follow, it waits for someone to move or stand for the delay, nearer or farther.
  claim @has_someone == (old @has_someone or sighting.has_moved or sighting.still_for >= @delay)
  claim if not old @has_someone {
    @subject == if @has_someone { sighting.distance } else { old @subject }
  }

  // From then on, anyone who's no nearer is followed at once, and so is anyone who has stayed for
  // the delay.
  claim if old @has_someone and (sighting.distance >= old @subject or sighting.seen_for >= @delay) {
    @subject == sighting.distance
  }

  // A subject in plain view is followed toward the camera too, at up to 10 m/s.
  claim if sighting.has_moved and sighting.distance >= old @subject - 10 {
    @subject == sighting.distance
  }

  @reach = max(@reach - max_stride, 1)
  if @is_subject(sighting) {
    self = Follower { ..Follower(sighting.distance, @delay), has_someone: true }
  }
}

fn Follower.is_subject(self, sighting: Sighting) -> Bool {
  // With nobody to follow, a distance says nothing about who this is. Nor does the time before they
  // stood still, when the readings may have been of an actor who has since walked behind them.
  if not @has_someone { return sighting.has_moved or sighting.still_for >= @delay }

  // Only something nearer can be in the way. Any leeway here would let a crowd draw focus toward
  // the camera, a little for each person.
  if sighting.distance >= @subject { return true }

  // An actor who walked toward the camera while hidden reappears nearer, just as a second passer-by
  // would. But people who cross keep their distance, so one who moves needn't wait out the delay.
  // That is, unless they stepped in front where the actor couldn't be, and are crossing at a slant.
  if sighting.has_moved and (sighting.was_uncovered or sighting.distance >= @reach) { return true }

  sighting.seen_for >= @delay
}
