// Compares a shoot with a slow model: a crew member who keeps the list on paper, and sends each cue
// to a rig that has none, at its moment.
import ./helpers { ask, calibrated_rig, outcome, set_marks }
import ./shoot { Shoot }

// `rings` is the rings that the line orders or stops.
table Line   | text: Str              | rings: Str {
  move_focus | "move focus 90"        | "focus"
  nudge      | "move focus 40 3"      | "focus"
  move_iris  | "move iris 70 12"      | "iris"
  move_zoom  | "move zoom 50"         | "zoom"
  pull       | "pull cup"             | "focus"
  rack       | "pull cup 900 8"       | "focus"
  ease_zoom  | "move zoom 80 12 ease" | "zoom"
  ease_pull  | "pull cup 9 ease"      | "focus"
  ease_rack  | "pull cup 900 10 ease" | "focus"
  follow     | "follow 2"             | "focus"
  place      | "actor 900"            | ""
  walk       | "actor 700 30"         | ""
  leave      | "actor none"           | ""
  cross      | "cross 650 4"          | ""
  clear      | "cross none"           | ""
  roll       | "take"                 | ""
}

table Unplayable | text: Str                  | rings: Str {
  stop           | "stop"                     | "focus iris zoom"
  mount          | "mount travel=100 slack=5" | "focus iris zoom"
  calibrate      | "calibrate"                | "focus iris zoom"
  calibrate_iris | "calibrate iris"           | "iris"
  mark           | "mark cup"                 | ""
  unmark         | "unmark cup"               | ""
}

type Few = Int where 0 <= it <= 7

type Step =
  | cue(name: Few, at: Few, Line)
  | uncue(name: Few)
  | action
  | cut
  | send(Line)
  | interfere(Unplayable)

data Note { name: Few, at: Few, line: Line, result: Text = "unplayed" }
type Crew { rig: Rig, notes: List<Note> = [], started: Int? = none }

fn Crew.is_busy(self) -> Bool { @notes.any(note => note.result == "waiting") }

fn Crew.sheet(self) -> List<Note> {
  List.filled_by(8, at => at).flat_map(at => @notes.filter(note => note.at == at))
}

// Returns the step's line, and how the reply to it should begin.
fn Crew.follow(edit self, step: Step) -> (Text, Text) {
  match step {
    :cue(name, at, line) => ("cue c{name} {at} {line.text}", @write(Note { name, at, line }))
    :uncue(name) => ("uncue c{name}", @cross_out(name))
    :action => ("action", @call_action())
    :cut => {
      for edit note in @notes {
        if note.result == "waiting" { note.result = "skipped" }
      }

      ("cut", "ok ")
    }
    :send(line) => (line.text, @send(line.text, line.rings))
    :interfere(line) => (line.text, @send(line.text, line.rings))
  }
}

fn Crew.write(edit self, new: Note) -> Text {
  if @is_busy() { return "error running " }
  @notes = @notes.map(note => if note.name == new.name { new } else { note })
  @notes.push_unique(new)
  "ok "
}

fn Crew.cross_out(edit self, name: Few) -> Text {
  if @is_busy() { return "error running " }
  if not @notes.any(note => note.name == name) { return "error no_such_cue " }
  @notes.retain(note => note.name != name)
  "ok "
}

fn Crew.call_action(edit self) -> Text {
  if @is_busy() { return "error running " }
  if @notes.is_empty() { return "error no_cues " }
  for note in @sheet() {
    var spare = copy @rig
    code = outcome(edit spare, note.line.text)
    if code is "uncalibrated" | "no_such_mark" | "too_close" | "past_stop"
        or (code == "too_fast" and note.line is :rack | :ease_rack) {
      return "error {code} c{note.name}: "
    }
  }

  @started = @rig.time
  for edit note in @notes { note.result = "waiting" }
  @send_cues()
  "ok "
}

fn Crew.send(edit self, line: Str, rings: Str) -> Text {
  reply = ask(edit @rig, line)
  for edit note in @notes {
    if reply.starts_with("ok ")
        and note.result == "waiting"
        and rings.words().has(note.line.rings) {
      note.result = "skipped"
    }
  }

  reply
}

fn Crew.send_cues(edit self) {
  for edit note in @notes {
    if note.result != "waiting" or @started != @rig.time - note.at { continue }
    code = outcome(edit @rig, note.line.text)
    note.result = if code == "ok" { "done" } else { code }
  }
}

fn Crew.report(self) -> Text {
  items = @sheet().map(note => "c{note.name}:{note.at}:{note.result}")
  " running={if @is_busy() { "yes" } else { "no" }}"
    + " started={@started.map(time => "{time}") else "none"}"
    + " cues={if items.is_empty() { "none" } else { items.join(",") }}"
}

type Pause = Int where 0 <= it <= 3

// It begins with a scene and an action, so that most steps come during a run.
test "a shoot does just what a crew would that sent every cue on time" (
  scene: List<(Few, Few, Line)>,
  later: List<(Step, Pause)>,
) {
  var rig = calibrated_rig("travel=100 slack=5", wait: 50)
  set_marks(edit rig, [("cup", 20)])
  var shoot = Shoot(rig), crew = Crew { rig }
  var steps = List<(Step, Pause)>()
  for (name, at, line) in scene { steps.push((:cue(name, at, line), 0)) }
  steps.push((:action, 0))
  steps.extend(later)
  for (step, pause) in steps {
    (line, beginning) = crew.follow(step)
    expect ask(edit shoot, line).starts_with(beginning)
    for ms in 0..=pause {
      if ms > 0 {
        shoot.tick()
        crew.rig.tick()
        crew.send_cues()
      }

      expect shoot.rig == crew.rig and ask(edit shoot, "cues").ends_with(crew.report())
    }
  }
}
