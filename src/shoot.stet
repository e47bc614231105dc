// The rig and its cue list. Every command and every millisecond reaches the rig through here.
import ./command { Command }
import ./cue_list { CueList, CueRefusal, after_sending }
import ./lens { Ring }
import ./refusal { Refusal }
import ./rig { Rig }

pub type Shoot { pub readonly rig: Rig, pub readonly cue_list: CueList = CueList() }
  // No cue is left waiting once its millisecond has come.
  claim every cue in @cue_list.cues {
    if cue.outcome is :waiting {
      @cue_list.started is some(start) and @rig.time < start + cue.at
    }
  }

pub fn Shoot.new(take rig: Rig) -> Shoot { Shoot { rig } }

// Lets one millisecond pass, and plays the new one's cues before anything can be sent in it.
pub fn Shoot.tick(edit self) {
  claim @cue_list.has_played(old @cue_list, @rig, after_a_tick(old @rig))

  // Once no cue is waiting for a ring, it goes on just as it would with no cue list.
  claim every ring: Ring {
    if not (old @cue_list).is_waiting_for(ring) {
      @rig.has_same_orders(ring, after_a_tick(old @rig)) and not @cue_list.is_waiting_for(ring)
    }
  }

  @rig.tick()
  @cue_list.play_due(edit @rig)
}

spec fn after_a_tick(rig: Rig) -> Rig {
  var next = rig
  next.tick()
  next
}

spec fn is_order_for(asked: Command, ring: Ring) -> Bool {
  asked is :stop | :mount(_)
    or (asked is :calibrate(rings) and rings.has(ring))
    or (asked is :play(:move(moved, _, _)) and moved == ring)
    or (asked is :play(:pull(_, _) | :pull_between(_, _, _) | :follow(_)) and ring is :focus)
}

// Carries out a command that was sent.
pub fn Shoot.obey(edit self, asked: Command) fails Refusal | CueRefusal {
  claim if fails { identical(self, old self) }

  // A command does the same to the rig whether it's sent or cued.
  claim if asked is :play(playable) { identical(@rig, after_sending(old @rig, playable)) }

  // Only cue and uncue change what's stored.
  claim if asked is not :cue(_, _, _) | :uncue(_) | :uncue_all {
    @cue_list.cues.size == (old @cue_list).cues.size
      and every turn, was in old @cue_list.cues { @cue_list.cues[turn].is_still(was) }
  }

  // An action puts every cue in line, and plays just those at 0.
  claim if succeeds and asked is :action {
    @cue_list.has_played((old @cue_list).lined_up(old @rig.time), @rig, old @rig)
  }

  // During a run, all that a command can do to the list is to skip cues that are waiting.
  claim if (old @cue_list).is_running() { @cue_list.has_only_skipped(old @cue_list) }

  // Only an action begins a run.
  claim if asked is not :action {
    @cue_list.started == old @cue_list.started
      and ((old @cue_list).is_running() or not @cue_list.is_running())
  }

  // An order that's accepted leaves no cue waiting for its rings, and skips no other.
  claim every ring: Ring {
    if succeeds and is_order_for(asked, ring) { not @cue_list.is_waiting_for(ring) }
  }

  claim every turn, was in old @cue_list.cues {
    if was.outcome is :waiting
        and asked is not :cut
        and not (was.command.ring() is some(ring) and is_order_for(asked, ring)) {
      @cue_list.cues[turn] == was
    }
  }

  claim if asked is :cut {
    succeeds and not @cue_list.is_running() and identical(@rig, old @rig)
  }

  match asked {
    :ask(_) => {}
    :mount(lens) => @rig.mount(lens)
    :calibrate(rings) => for ring in rings { @rig.calibrate(ring) }
    :stop => @rig.stop()
    :mark(name, distance) => @rig.mark(name, distance)
    :unmark(name) => @rig.unmark(name)
    :play(playable) => playable.play(edit @rig)
    :cue(name, at, playable) => @cue_list.store(name, at, playable)
    :uncue(name) => @cue_list.erase(name)
    :uncue_all => @cue_list.erase_all()
    :action => {
      @cue_list.start(@rig)
      @cue_list.play_due(edit @rig)
    }
    :cut => @cue_list.skip_all()
  }

  // The hand wins. A command that was refused doesn't get this far.
  @cue_list.skip_rings(ring => asked.takes_over(ring))
}
