// Words the replies. Each is `ok` and some NAME=VALUE fields, or `error`, a code and a message.
import ./cue_list { CueList, Outcome }
import ./lens { Ring }
import ./optics { Distance, infinity }
import ./refusal { Refusal }
import ./rig { Rig }

pub fn error(refusal: Refusal) -> Text { "error {refusal.name} {refusal.message}" }

pub fn cue_error(name: Str, refusal: Refusal) -> Text {
  "error {refusal.name} {name}: {refusal.message}"
}

// What the camera sees. Every reply that isn't an error begins with this.
pub fn picture(rig: Rig) -> Text {
  setting = rig.setting()
  depth = setting.depth_of_field()
  "ok time={rig.time} focus={distance(setting.focus)}"
    + " near={distance(depth.near)} far={distance(depth.far)} eta={rig.focus_eta()}"
    + " actor={distance(rig.stage.actor())} soft={yes_or_no(rig.is_soft())}"
    + " soft_moments={rig.soft_log.count} soft_ms={rig.soft_log.total_ms}"
}

pub fn status(rig: Rig) -> Text {
  setting = rig.setting()
  f_number = "{setting.aperture / 10}.{setting.aperture % 10}"
  motors = Ring.all.map(ring => motor_fields(rig, ring)).join(" ")
  "{picture(rig)} range={distance(rig.stage.range())} estimate={distance(rig.estimated_focus())}"
    + " subject={distance(rig.subject())} focal={setting.focal_length} aperture={f_number} {motors}"
}

// The position and the stalls are the hardware's. The travel and the slack are as measured.
fn motor_fields(rig: Rig, ring: Ring) -> Text {
  name = ring.name
  motor = rig.motor(ring)
  hardware = "{name}.position={motor.gear.position} {name}.stalls={motor.gear.stalls}"
  match motor.state {
    :uncalibrated => "{name}.state=uncalibrated {hardware}"
    :finding_low_stop(_) | :finding_high_stop(_, _, _) => "{name}.state=calibrating {hardware}"
    :calibrated(known, _) => {
      state = if rig.is_moving(ring) { "moving" } else { "ready" }
      "{name}.state={state} {hardware} {name}.travel={known.travel} {name}.slack={known.slack}"
    }
  }
}

// Lists the marks from near to far.
pub fn marks(rig: Rig) -> Text {
  items = rig.scale.marks.entry_list()
    .sorted_by(mark => mark.value.position)
    .map(mark => "{mark.key}:{mark.value.position}:{distance(mark.value.distance)}")
  "{picture(rig)} marks={listed(items)}"
}

pub fn moments(rig: Rig) -> Text {
  items = rig.soft_log.latest.map(moment => "{moment.first}-{moment.last}")
  "{picture(rig)} moments={listed(items)}"
}

pub fn cues(rig: Rig, list: CueList) -> Text {
  items = list.in_playing_order().map(cue => "{cue.name}:{cue.at}:{word_for(cue.outcome)}")
  started = list.started.map(time => "{time}") else "none"
  "{picture(rig)} running={yes_or_no(list.is_running())} started={started} cues={listed(items)}"
}

fn word_for(outcome: Outcome) -> Str {
  match outcome {
    :unplayed => "unplayed"
    :waiting => "waiting"
    :done => "done"
    :skipped => "skipped"
    :refused(refusal) => refusal.name
  }
}

fn yes_or_no(answer: Bool) -> Str {
  if answer { "yes" } else { "no" }
}

fn listed(items: [Text]) -> Text {
  if items.is_empty() { "none" } else { items.join(",") }
}

fn distance(value: Distance?) -> Text {
  millimeters = value else return "none"
  if millimeters == infinity { "inf" } else { "{millimeters}" }
}
