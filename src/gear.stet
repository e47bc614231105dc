// The simulated hardware between a motor and its ring. Only `step` changes it.
import ./lens { Steps, Travel }

// Up is toward infinity, a narrower iris or a longer focal length.
pub type Direction = down | up

// What a motor can tell from its current as it takes a step.
pub type Load =
  | free     // The gear turned in its slack.
  | turning  // The ring moved.
  | stalled  // The motor drove against an end stop.

pub type Gear {
  pub readonly travel: Travel,
  pub readonly slack: Steps,
  pub readonly position: Steps,  // where the ring really is
  pub readonly play: Steps,      // how far up through its slack the gear has turned
  pub readonly stalls: Int = 0,
} where position <= travel, play <= slack

// A gear that has just been meshed sits in the middle of its slack.
pub fn Gear.new(travel: Travel, slack: Steps, position: Steps) -> Gear {
  require position <= travel

  Gear { travel, slack, position, play: slack / 2 }
}

pub fn Gear.step(edit self, direction: Direction) -> Load {
  match direction {
    :up if @play < @slack => {
      @play += 1
      :free
    }
    :down if @play > 0 => {
      @play -= 1
      :free
    }
    :up if @position < @travel => {
      @position += 1
      :turning
    }
    :down if @position > 0 => {
      @position -= 1
      :turning
    }
    :up | :down => {
      @stalls += 1
      :stalled
    }
  }
}

// How many steps it takes to put the ring on `goal`, counting the slack in its way.
pub spec fn Gear.steps_to(self, goal: Int) -> Int {
  if goal > @position { return goal - @position + @slack - @play }
  if goal < @position { @position - goal + @play } else { 0 }
}

// Whether the ring hasn't turned away from `goal` since `before`, or gone past it.
pub spec fn Gear.has_kept_course(self, goal: Int, before: Gear) -> Bool {
  min(before.position, goal) <= @position <= max(before.position, goal)
}

// Whether it has also made some headway, if there was any to make.
pub spec fn Gear.has_closed_on(self, goal: Int, before: Gear) -> Bool {
  @has_kept_course(goal, before) and @steps_to(goal) <= max(before.steps_to(goal) - 1, 0)
}
