// The stored scene, and what became of each cue in the latest run.
import ./lens { Ring }
import ./playable { Playable }
import ./ramp { Millis }
import ./refusal { Refusal }
import ./rig { Rig }

const max_cues = 32

pub type Outcome = unplayed | waiting | done | skipped | refused(Refusal)

pub data Cue { name: Text, at: Millis, command: Playable, outcome: Outcome = :unplayed }

// Why `action` was refused, if it was for one of the cues.
pub data CueRefusal { name: Text, refusal: Refusal }

pub type CueList {
  pub readonly cues: List<Cue> = [],  // in the order that they were added, which settles ties
  pub readonly started: Int? = none,  // the time of the latest action
}
  claim every i, a in @cues {
    every j, b in @cues { i == j or a.name != b.name }
  }

// Whether a cue is still to be tried, in a run that's this many milliseconds old.
pub spec fn Cue.is_due(self, elapsed: Int) -> Bool { @outcome is :waiting and @at == elapsed }

// Whether it's the same cue, whatever has become of it.
pub spec fn Cue.is_still(self, was: Cue) -> Bool {
  @name == was.name and @at == was.at and @command == was.command
}

// Whether just the cues that were due in `before` have been tried since, and `rig` is what comes of
// sending them to `was`.
pub spec fn CueList.has_played(self, before: CueList, rig: Rig, was: Rig) -> Bool {
  @started == before.started
    and @cues.size == before.cues.size
    and if @started is some(start) {
      identical(rig, after_playing(was, before.cues, was.time - start))
        and every turn, cue in before.cues {
          @cues[turn].is_still(cue)
            and @cues[turn].outcome
              == if cue.is_due(was.time - start) {
                outcome_of(cue.command, after_playing(was, before.cues[..turn], was.time - start))
              } else {
                cue.outcome
              }
        }
    } else {
      identical(rig, was) and @cues == before.cues
    }
}

pub spec fn CueList.has_only_skipped(self, before: CueList) -> Bool {
  @cues.size == before.cues.size and every turn, was in before.cues {
    @cues[turn] == was
      or (was.outcome is :waiting and @cues[turn] == Cue { ..was, outcome: :skipped })
  }
}

pub spec fn CueList.is_waiting_for(self, ring: Ring) -> Bool {
  any cue in @cues { cue.outcome is :waiting and cue.command.ring() == ring }
}

// The list as a run begins.
pub spec fn CueList.lined_up(self, now: Int) -> CueList {
  CueList { cues: @cues.map(cue => Cue { ..cue, outcome: :waiting }), started: now }
}

pub fn CueList.new() -> CueList { CueList {} }

pub fn CueList.in_playing_order(self) -> List<Cue> {
  claim is_permutation(result, @cues)

  @cues.sorted_by(cue => cue.at)
}

pub fn CueList.is_running(self) -> Bool { @cues.any(cue => cue.outcome is :waiting) }

// Adds a cue, or replaces the one that has this name.
pub fn CueList.store(edit self, name: Str, at: Millis, command: Playable) fails Refusal {
  spec is_new = every cue in old @cues { cue.name != name }
  claim succeeds == (not (old self).is_running() and (not is_new or (old @cues).size < 32))
  claim if succeeds and is_new { @cues == old @cues + [Cue { name, at, command }] }
  claim if succeeds and not is_new {
    @cues.size == (old @cues).size and every turn, was in old @cues {
      @cues[turn] == if was.name == name { Cue { name, at, command } } else { was }
    }
  }

  if @is_running() { fail :running }
  if @find(name) is some(turn) {
    @cues[turn] = Cue { name, at, command }
  } else {
    if @cues.size >= max_cues { fail :too_many_cues }
    @cues.push(Cue { name, at, command })
  }
}

pub fn CueList.erase(edit self, name: Str) fails Refusal {
  if @is_running() { fail :running }
  _ = @cues.remove(@find(name) else fail :no_such_cue)
}

pub fn CueList.erase_all(edit self) fails Refusal {
  if @is_running() { fail :running }
  @cues.clear()
}

fn CueList.find(self, name: Str) -> Int? { @cues.find_where(cue => cue.name == name) }

// Starts a run at the rig's time. It plays nothing yet.
pub fn CueList.start(edit self, rig: Rig) fails Refusal | CueRefusal {
  claim self == if succeeds { (old self).lined_up(rig.time) } else { old self }
  claim succeeds
    == (not (old self).is_running()
      and not (old @cues).is_empty()
      and every cue in old @cues { not would_waste_a_take(cue.command, rig) })

  if @is_running() { fail :running }
  if @cues.is_empty() { fail :no_cues }
  in_order = @in_playing_order()
  for place, cue in in_order {
    invariant every earlier in in_order[..place] { not would_waste_a_take(earlier.command, rig) }

    if foreseen_refusal(cue.command, rig) is some(refusal) {
      fail CueRefusal { name: cue.name, refusal }
    }
  }

  @started = rig.time
  for edit cue in @cues { cue.outcome = :waiting }
}

spec fn would_waste_a_take(command: Playable, rig: Rig) -> Bool {
  outcome_of(command, rig) is :refused(refusal)
    and (refusal is :uncalibrated | :no_such_mark | :too_close | :past_stop
      or (refusal is :too_fast and command is :pull_between(_, _, _)))
}

// Tries a command on a copy of the rig, and returns its refusal if that would waste a take. The
// others depend on where the rings and the people will be at the cue's moment.
fn foreseen_refusal(command: Playable, rig: Rig) -> Refusal? {
  claim (result is not none) == would_waste_a_take(command, rig)

  var rehearsal = copy rig
  :refused(refusal) = attempt(command, edit rehearsal) else return none
  match refusal {
    :uncalibrated | :no_such_mark | :too_close | :past_stop => refusal
    :too_fast if command is :pull_between(_, _, _) => refusal
    else => none
  }
}

// Plays the cues for the rig's present millisecond. They're all ties, so they go as they were
// added.
pub fn CueList.play_due(edit self, edit rig: Rig) {
  claim @has_played(old self, rig, old rig) and rig.time == old rig.time
  claim every ring: Ring {
    (old self).is_waiting_for(ring)
      or (rig.has_same_orders(ring, old rig) and not @is_waiting_for(ring))
  }

  started = @started else return
  elapsed = i128(rig.time) - started
  for turn, edit cue in @cues {
    invariant rig.time == old rig.time
    invariant every ring: Ring {
      (old self).is_waiting_for(ring) or rig.has_same_orders(ring, old rig)
    }

    invariant identical(rig, after_playing(old rig, (old @cues)[..turn], elapsed))

    prove (old @cues)[..turn + 1][..turn] == (old @cues)[..turn] and cue == (old @cues)[turn]
    if cue.outcome is :waiting and cue.at == elapsed {
      cue.outcome = attempt(cue.command, edit rig)
    }
  }
}

// The rig that comes of sending each cue that's due once, one after another.
pub spec fn after_playing(rig: Rig, cues: [Cue], elapsed: Int) -> Rig {
  last = cues.last() else return rig
  before = after_playing(rig, cues[..cues.size - 1], elapsed)
  if last.is_due(elapsed) { after_sending(before, last.command) } else { before }
}

pub spec fn after_sending(rig: Rig, command: Playable) -> Rig {
  var next = rig
  command.play(edit next) catch _ {}
  next
}

spec fn outcome_of(command: Playable, rig: Rig) -> Outcome {
  var next = rig
  command.play(edit next) catch refusal { return :refused(refusal) }
  :done
}

fn attempt(command: Playable, edit rig: Rig) -> Outcome {
  claim result == outcome_of(command, old rig) and identical(rig, after_sending(old rig, command))
  claim result is :done | :refused(_) and rig.time == old rig.time
  claim every ring: Ring { command.ring() == ring or rig.has_same_orders(ring, old rig) }

  command.play(edit rig) catch refusal { return :refused(refusal) }
  :done
}

// Skips the waiting cues for the rings that have been taken over.
pub fn CueList.skip_rings(edit self, is_taken: fn(Ring) -> Bool) {
  claim @has_only_skipped(old self)
  claim every turn, was in old @cues {
    if was.outcome is :waiting {
      (@cues[turn].outcome is :skipped) == (was.command.ring() is some(ring) and is_taken(ring))
    }
  }

  for edit cue in @cues {
    if cue.outcome is :waiting and cue.command.ring() is some(ring) and is_taken(ring) {
      cue.outcome = :skipped
    }
  }
}

pub fn CueList.skip_all(edit self) {
  claim @has_only_skipped(old self) and not @is_running()

  for edit cue in @cues {
    if cue.outcome is :waiting { cue.outcome = :skipped }
  }
}
