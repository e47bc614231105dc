// Why a command wasn't carried out. A reply gives the case's name, and then its message.
pub table Refusal  | message: Str {
  bad_command      | "that isn't a command, or it has the wrong number of words"
  stale            | "that number has been used or overtaken"
  bad_motor        | "the motors are focus, iris and zoom"
  bad_lens         | "a lens setting is unknown, out of range or impossible"
  bad_position     | "a position is a whole number of steps"
  bad_time         | "a time is a whole number of milliseconds, up to a day"
  bad_distance     | "a distance is 1 to 1000000 whole millimeters, or inf"
  bad_name         | "a name is up to 12 letters, digits, - and _, begins with a letter, and isn't inf"
  moving           | "focus has to be still to take a mark"
  uncalibrated     | "that motor has to be calibrated first"
  past_stop        | "that's beyond an end stop"
  too_fast         | "the motor can't get there in that time"
  too_close        | "that's nearer than the lens can focus"
  no_such_mark     | "this lens has no mark with that name"
  conflicting_mark | "a mark higher on the ring has to be farther away, and one position has one distance"
  too_many_marks   | "there's no room for another mark"
  no_actor         | "the actor has to be placed before they can walk"
  occupied         | "the actor or a passer-by is less than 100 mm from there"
  too_many_people  | "there's no room for another person"
  bad_cue          | "only move, pull, follow, actor, cross and take can be cued"
  no_such_cue      | "there's no cue with that name"
  too_many_cues    | "there's no room for another cue"
  no_cues          | "there are no cues to play"
  running          | "that has to wait until the run has ended or been cut"
}
