// The controller's map between focus positions and distances. It knows only the crew's marks and
// the two ends of the barrel, and interpolates in 1 / distance, which a focus ring roughly follows.
import ./lens { Steps, Travel }
import ./optics { Distance, infinity }
import ./refusal { Refusal }

// This many fit in a reply that an Ethernet or Wi-Fi packet can carry whole.
pub const max_marks = 40

pub data Point { position: Steps, distance: Distance }

// Somewhere to pull focus to.
pub type Target = mark(name: Text) | distance(Distance)

pub type Scale {
  pub readonly close_focus: Distance,
  pub readonly travel: Travel,
  pub readonly marks: Map<Text, Point> = Map(),
}
  claim every _, mark in @marks { mark.position <= @travel and mark.distance >= @close_focus }

  // No two marks contradict each other.
  claim every _, a in @marks {
    every _, b in @marks { a.agrees_with(b) }
  }

// Whether both could be true of one lens, on which a higher position is a greater distance.
fn Point.agrees_with(self, other: Point) -> Bool {
  (@position - other.position).sign() == (@distance - other.distance).sign()
}

pub fn Scale.new(close_focus: Distance, travel: Travel) -> Scale { Scale { close_focus, travel } }

// Adds a mark, or replaces the one that has this name.
pub fn Scale.record(edit self, name: Str, point: Point) fails Refusal {
  proved require point.position <= @travel
  claim succeeds == (old self).has_room_for(name, point)
  claim if succeeds { @marks.get(name) == point } else { identical(self, old self) }
  claim @keeps_marks_of(old self, name)

  if point.distance < @close_focus { fail :too_close }
  if @marks.size >= max_marks and not @marks.has(name) { fail :too_many_marks }
  if @marks.any((other, mark) => other != name and not mark.agrees_with(point)) {
    fail :conflicting_mark
  }

  @marks[name] = point
}

// Whether a mark is possible for this lens, within the limit, and in order with the other marks.
pub spec fn Scale.has_room_for(self, name: Str, point: Point) -> Bool {
  point.distance >= @close_focus
    and (@marks.size < 40 or @marks.has(name))
    and every other, mark in @marks {
      other == name
        or mark == point
        or (mark.position < point.position and mark.distance < point.distance)
        or (mark.position > point.position and mark.distance > point.distance)
    }
}

pub spec fn Scale.keeps_marks_of(self, before: Scale, changed: Str) -> Bool {
  every name: Text {
    name == changed or @marks.get(name) == before.marks.get(name)
  }
}

pub fn Scale.erase(edit self, name: Str) fails Refusal {
  claim succeeds == (old @marks).has(name)
  claim not @marks.has(name) and @keeps_marks_of(old self, name)

  if @marks.swap_remove(name) is none { fail :no_such_mark }
}

// Whether `position` is where a pull to `target` should end.
pub spec fn Scale.places(self, target: Target, position: Int) -> Bool {
  match target {
    :mark(name) => @marks.get(name) is some(point) and point.position == position
    :distance(distance) => distance >= @close_focus and @position_for(distance) == position
  }
}

pub fn Scale.locate(self, target: Target) -> Steps fails Refusal {
  claim succeeds == match target {
    :mark(name) => @marks.has(name)
    :distance(distance) => distance >= @close_focus
  }

  claim if succeeds { @places(target, result) }

  match target {
    :mark(name) => (@marks.get(name) else fail :no_such_mark).position
    :distance(distance) => if distance < @close_focus {
      fail :too_close
    } else {
      @position_for(distance)
    }
  }
}

// Returns where to put the ring for a distance. Anything too close gets the low stop.
pub fn Scale.position_for(self, distance: Distance) -> Steps {
  claim result <= @travel

  // A marked distance gets its mark's position, and any other stays between the marks around it.
  claim every _, mark in @marks {
    (mark.distance > distance or mark.position <= result)
      and (mark.distance < distance or mark.position >= result)
  }

  (low, high) = @neighbors(distance, point => point.distance)
  if distance <= low.distance { return low.position }
  turned = (high.position - low.position).mul_div(
    (distance - low.distance) * high.distance,
    (high.distance - low.distance) * distance,
    :half_up,
  ) else never
  low.position + turned
}

// Returns the distance that the marks suggest for a position.
pub fn Scale.distance_at(self, position: Steps) -> Distance {
  proved require position <= @travel

  (low, high) = @neighbors(position, point => point.position)
  if position == low.position { return low.distance }
  weighted = high.distance * (high.position - position) + low.distance * (position - low.position)
  beyond = (high.distance - low.distance).mul_div(
    low.distance * (position - low.position),
    weighted,
    :half_up,
  ) else never
  low.distance + beyond
}

// Returns the nearest mark at or below `value`, and the nearest above it. Where there isn't one,
// the end stop stands in.
fn Scale.neighbors(self, value: Int, key: fn(Point) -> Int) -> (Point, Point) {
  marks = @marks.values()
  low = marks.filter(mark => key(mark) <= value).max_by(mark => mark.position)
  high = marks.filter(mark => key(mark) > value).min_by(mark => mark.position)
  (
    low else Point { position: 0, distance: @close_focus },
    high else Point { position: @travel, distance: infinity },
  )
}
