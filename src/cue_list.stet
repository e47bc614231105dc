// The stored scene, and what became of each cue in the latest run.
import ./lens { Ring }
import ./playable { Playable }
import ./ramp { Millis }
import ./refusal { Refusal }
import ./rig { Rig }

const max_cues = 32

pub type Outcome = unplayed | waiting | done | skipped | refused(Refusal)

pub data Cue { name: Text, at: Millis, command: Playable, outcome: Outcome = :unplayed }

// Why `action` was refused, if it was for one of the cues.
pub data CueRefusal { name: Text, refusal: Refusal }

pub type CueList {
  pub readonly cues: List<Cue> = [],  // in the order that they were added, which settles ties
  pub readonly started: Int? = none,  // the time of the latest action
}

pub fn CueList.new() -> CueList { CueList {} }

pub fn CueList.in_playing_order(self) -> List<Cue> { @cues.sorted_by(cue => cue.at) }

pub fn CueList.is_running(self) -> Bool { @cues.any(cue => cue.outcome is :waiting) }

// Adds a cue, or replaces the one that has this name.
pub fn CueList.store(edit self, name: Str, at: Millis, command: Playable) fails Refusal {
  if @is_running() { fail :running }
  if @find(name) is some(turn) {
    @cues[turn] = Cue { name, at, command }
  } else {
    if @cues.size >= max_cues { fail :too_many_cues }
    @cues.push(Cue { name, at, command })
  }
}

pub fn CueList.erase(edit self, name: Str) fails Refusal {
  if @is_running() { fail :running }
  _ = @cues.remove(@find(name) else fail :no_such_cue)
}

pub fn CueList.erase_all(edit self) fails Refusal {
  if @is_running() { fail :running }
  @cues.clear()
}

fn CueList.find(self, name: Str) -> Int? { @cues.find_where(cue => cue.name == name) }

// Starts a run at the rig's time. It plays nothing yet.
pub fn CueList.start(edit self, rig: Rig) fails Refusal | CueRefusal {
  if @is_running() { fail :running }
  if @cues.is_empty() { fail :no_cues }
  for cue in @in_playing_order() {
    if foreseen_refusal(cue.command, rig) is some(refusal) {
      fail CueRefusal { name: cue.name, refusal }
    }
  }

  @started = rig.time
  for edit cue in @cues { cue.outcome = :waiting }
}

// Tries a command on a copy of the rig, and returns its refusal if that would waste a take. The
// others depend on where the rings and the people will be at the cue's moment.
fn foreseen_refusal(command: Playable, rig: Rig) -> Refusal? {
  var rehearsal = copy rig
  :refused(refusal) = attempt(command, edit rehearsal) else return none
  match refusal {
    :uncalibrated | :no_such_mark | :too_close | :past_stop => refusal
    :too_fast if command is :pull_between(_, _, _) => refusal
    else => none
  }
}

// Plays the cues for the rig's present millisecond. They're all ties, so they go as they were
// added.
pub fn CueList.play_due(edit self, edit rig: Rig) {
  started = @started else return
  elapsed = i128(rig.time) - started
  for edit cue in @cues {
    if cue.outcome is :waiting and cue.at == elapsed {
      cue.outcome = attempt(cue.command, edit rig)
    }
  }
}

fn attempt(command: Playable, edit rig: Rig) -> Outcome {
  command.play(edit rig) catch refusal { return :refused(refusal) }
  :done
}

// Skips the waiting cues for the rings that have been taken over.
pub fn CueList.skip_rings(edit self, is_taken: fn(Ring) -> Bool) {
  for edit cue in @cues {
    if cue.outcome is :waiting and cue.command.ring() is some(ring) and is_taken(ring) {
      cue.outcome = :skipped
    }
  }
}

pub fn CueList.skip_all(edit self) {
  for edit cue in @cues {
    if cue.outcome is :waiting { cue.outcome = :skipped }
  }
}
