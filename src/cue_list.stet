// The stored scene, and what became of each cue in the latest run.
import ./playable { Playable }
import ./ramp { Millis }
import ./refusal { Refusal }

const max_cues = 32

pub type Outcome = unplayed

pub data Cue { name: Text, at: Millis, command: Playable, outcome: Outcome = :unplayed }

pub type CueList {
  pub readonly cues: List<Cue> = [],  // in the order that they were added, which settles ties
}

pub fn CueList.new() -> CueList { CueList {} }

pub fn CueList.in_playing_order(self) -> List<Cue> { @cues.sorted_by(cue => cue.at) }

// Adds a cue, or replaces the one that has this name.
pub fn CueList.store(edit self, name: Str, at: Millis, command: Playable) fails Refusal {
  if @find(name) is some(turn) {
    @cues[turn] = Cue { name, at, command }
  } else {
    if @cues.size >= max_cues { fail :too_many_cues }
    @cues.push(Cue { name, at, command })
  }
}

pub fn CueList.erase(edit self, name: Str) fails Refusal {
  _ = @cues.remove(@find(name) else fail :no_such_cue)
}

pub fn CueList.erase_all(edit self) { @cues.clear() }

fn CueList.find(self, name: Str) -> Int? { @cues.find_where(cue => cue.name == name) }
