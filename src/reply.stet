// Words the replies. Each is `ok` and some NAME=VALUE fields, or `error`, a code and a message.
import ./optics { Distance, infinity }
import ./refusal { Refusal }
import ./rig { Rig }

pub fn error(refusal: Refusal) -> Text { "error {refusal.name} {refusal.message}" }

// What the camera sees. Every reply that isn't an error begins with this.
pub fn picture(rig: Rig) -> Text {
  setting = rig.setting()
  depth = setting.depth_of_field()
  "ok time={rig.time} focus={distance(setting.focus)}"
    + " near={distance(depth.near)} far={distance(depth.far)}"
}

pub fn status(rig: Rig) -> Text {
  setting = rig.setting()
  "{picture(rig)} focal={setting.focal_length}"
    + " aperture={setting.aperture / 10}.{setting.aperture % 10}"
}

fn distance(value: Distance) -> Text {
  if value == infinity { "inf" } else { "{value}" }
}
