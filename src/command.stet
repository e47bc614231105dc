// Reads the words of a request as a command.
import ./lens { Lens, Ring, Steps, Travel }
import ./optics { Aperture, Distance, FocalLength, infinity }
import ./playable { Playable }
import ./ramp { Curve, Millis, Timing }
import ./refusal { Refusal }
import ./scale { Target }

const max_name_size = 12

// A question changes nothing, so it does no harm if it's repeated or comes late. Each is asked by
// its name alone.
pub type Question = status | marks | moments | cues

pub type Command =
  | ask(Question)
  | mount(Lens)
  | calibrate(List<Ring>)
  | stop
  | mark(name: Text, Distance?)
  | unmark(name: Text)
  | play(Playable)
  | cue(name: Text, at: Millis, Playable)
  | uncue(name: Text)
  | uncue_all
  | action
  | cut

// Whether it takes a ring away from the cues, once it has been sent and accepted.
pub fn Command.takes_over(self, ring: Ring) -> Bool {
  match self {
    :mount(_) | :stop => true
    :calibrate(rings) => rings.has(ring)
    :play(playable) => playable.ring() == ring
    :ask(_) | :mark(_, _) | :unmark(_) => false
    :cue(_, _, _) | :uncue(_) | :uncue_all | :action | :cut => false
  }
}

// Returns none for any other command.
pub fn parse_question(words: [Str]) -> Question? {
  [word] = words else return none
  Question.from_name(word)
}

pub fn parse(words: [Str]) -> Command fails Refusal {
  if parse_question(words) is some(question) { return :ask(question) }

  match words {
    ["mount", ..] => :mount(parse_lens(words[1..]) else fail :bad_lens)
    ["calibrate"] => :calibrate(copy Ring.all)
    ["calibrate", ring] => :calibrate([parse_ring(ring)])
    ["stop"] => :stop
    ["mark", name] => :mark(parse_name(name), none)
    ["mark", name, distance] => :mark(parse_name(name), parse_distance(distance))
    ["unmark", name] => :unmark(parse_name(name))
    ["cue", name, at, _, ..] =>
      :cue(parse_name(name), parse_time(at), parse_playable(words[3..]) else fail :bad_cue)
    ["uncue", "*"] => :uncue_all
    ["uncue", name] => :uncue(parse_name(name))
    ["action"] => :action
    ["cut"] => :cut
    else => :play(parse_playable(words) else fail :bad_command)
  }
}

// Returns none if the first word isn't one that can be cued.
fn parse_playable(words: [Str]) -> Playable? fails Refusal {
  match words {
    ["move", ..] => parse_move(words[1..])
    ["pull", ..] => parse_pull(words[1..])
    ["follow", ..] => parse_follow(words[1..])
    ["actor", ..] => parse_actor(words[1..])
    ["cross", ..] => parse_cross(words[1..])
    ["take", ..] => if words.size == 1 { :new_take } else { fail :bad_command }
    else => none
  }
}

fn parse_move(operands: [Str]) -> Playable fails Refusal {
  match operands {
    [ring, position] => :move(parse_ring(ring), parse_position(position), none)
    [ring, position, time] =>
      :move(parse_ring(ring), parse_position(position), parse_timing(time, :even))
    [ring, position, time, "ease"] =>
      :move(parse_ring(ring), parse_position(position), parse_timing(time, :eased))
    else => fail :bad_command
  }
}

fn parse_pull(operands: [Str]) -> Playable fails Refusal {
  match operands {
    [to] => :pull(parse_target(to), none)
    [to, time] => :pull(parse_target(to), parse_timing(time, :even))
    [to, time, "ease"] => :pull(parse_target(to), parse_timing(time, :eased))
    [from, to, time] =>
      :pull_between(parse_target(from), parse_target(to), parse_timing(time, :even))
    [from, to, time, "ease"] =>
      :pull_between(parse_target(from), parse_target(to), parse_timing(time, :eased))
    else => fail :bad_command
  }
}

fn parse_follow(operands: [Str]) -> Playable fails Refusal {
  [delay] = operands else fail :bad_command
  :follow(parse_time(delay))
}

fn parse_actor(operands: [Str]) -> Playable fails Refusal {
  match operands {
    ["none"] => :place_actor(none)
    [distance] => :place_actor(parse_distance(distance))
    [distance, time] => :walk_actor(parse_distance(distance), parse_time(time))
    else => fail :bad_command
  }
}

fn parse_cross(operands: [Str]) -> Playable fails Refusal {
  match operands {
    ["none"] => :clear_passers
    [distance, time] => :cross(parse_distance(distance), parse_time(time))
    else => fail :bad_command
  }
}

fn parse_ring(word: Str) -> Ring fails Refusal { Ring.from_name(word) else fail :bad_motor }

fn parse_position(word: Str) -> Int fails Refusal { word.to_int() else fail :bad_position }

fn parse_time(word: Str) -> Millis fails Refusal {
  Millis.of(word.parse_digits(10) else fail :bad_time) else fail :bad_time
}

fn parse_timing(word: Str, curve: Curve) -> Timing fails Refusal {
  Timing { duration: parse_time(word), curve }
}

fn parse_distance(word: Str) -> Distance fails Refusal {
  if word == "inf" { return infinity }
  Distance.of(word.parse_digits(10) else fail :bad_distance) else fail :bad_distance
}

// A name can never be mistaken for a distance.
fn is_name(word: Str) -> Bool {
  word.size <= max_name_size
    and word != "inf"
    and word.get(0) is some(first)
    and first.is_letter()
    and word.bytes.all(byte => byte.is_letter() or byte.is_digit() or byte is '-' | '_')
}

fn parse_name(word: Str) -> Text fails Refusal {
  if is_name(word) { word } else { fail :bad_name }
}

fn parse_target(word: Str) -> Target fails Refusal {
  if is_name(word) { :mark(word) } else { :distance(parse_distance(word)) }
}

// Reads settings such as `focal=24-70`. Those that are left out keep their defaults.
fn parse_lens(words: [Str]) -> Lens? {
  var result = Lens {}
  for word in words {
    (name, rest) = word.cut('=')
    value = try rest
    match name {
      "focal" => {
        (low, high) = ends_of(value)
        result.shortest = try FocalLength.of(try low.parse_digits(10))
        result.longest = try FocalLength.of(try high.parse_digits(10))
      }
      "aperture" => {
        (low, high) = ends_of(value)
        result.widest = try parse_aperture(low)
        result.narrowest = try parse_aperture(high)
      }
      "close" => result.close_focus = try Distance.of(try value.parse_digits(10))
      "travel" => result.travel = try Travel.of(try value.parse_digits(10))
      "slack" => result.slack = try Steps.of(try value.parse_digits(10))
      else => return none
    }
  }

  if result.is_possible() { result } else { none }
}

// Splits `24-70`. A single number is both ends.
fn ends_of(range: Str) -> (Str, Str) {
  (low, high) = range.cut('-')
  (low, high else low)
}

type FNumber = Decimal(1)

fn parse_aperture(word: Str) -> Aperture? { Aperture.of((try FNumber.read(word)).units) }
