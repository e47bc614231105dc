// The rig and its cue list. Every command and every millisecond reaches the rig through here.
import ./command { Command }
import ./cue_list { CueList, CueRefusal }
import ./refusal { Refusal }
import ./rig { Rig }

pub type Shoot { pub readonly rig: Rig, pub readonly cue_list: CueList = CueList() }

pub fn Shoot.new(take rig: Rig) -> Shoot { Shoot { rig } }

// Lets one millisecond pass, and plays the new one's cues before anything can be sent in it.
pub fn Shoot.tick(edit self) {
  @rig.tick()
  @cue_list.play_due(edit @rig)
}

// Carries out a command that was sent.
pub fn Shoot.obey(edit self, asked: Command) fails Refusal | CueRefusal {
  match asked {
    :status | :marks | :moments | :cues => {}
    :mount(lens) => @rig.mount(lens)
    :calibrate(rings) => for ring in rings { @rig.calibrate(ring) }
    :stop => @rig.stop()
    :mark(name, distance) => @rig.mark(name, distance)
    :unmark(name) => @rig.unmark(name)
    :play(playable) => playable.play(edit @rig)
    :cue(name, at, playable) => @cue_list.store(name, at, playable)
    :uncue(name) => @cue_list.erase(name)
    :uncue_all => @cue_list.erase_all()
    :action => {
      @cue_list.start(@rig)
      @cue_list.play_due(edit @rig)
    }
    :cut => @cue_list.skip_all()
  }

  // The hand wins. A command that was refused doesn't get this far.
  @cue_list.skip_rings(ring => asked.takes_over(ring))
}
