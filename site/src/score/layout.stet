// Where things go on the circular score. Its center is the origin, time runs clockwise from the
// top, and higher notes are further out. Angles are in degrees.
import math { tau }
import ../music/draft { Draft, Note }
import ../music/pitch { Key, Pitch }

// These are distances from the center.
pub const staff_outer = 340.0
pub const staff_inner = 200.0
pub const hub = 168.0

const highest_note = staff_outer - 17.0
const lowest_note = staff_inner + 17.0
pub const staff_middle = (staff_inner + staff_outer) / 2.0

pub data Point { x: F64, y: F64 }

pub fn point(angle: F64, radius: F64) -> Point {
  radians = angle * tau / 360.0
  Point { x: radius * radians.sin(), y: -radius * radians.cos() }
}

expect point(90.0, 100.0).x == 100.0
expect point(0.0, 100.0).y == -100.0

pub fn Point.pair(self) -> Text { "{@x.to_fixed(1)} {@y.to_fixed(1)}" }

pub fn move_to(angle: F64, radius: F64) -> Text { "translate({point(angle, radius).pair()})" }

pub fn spoke(angle: F64, inner: F64, outer: F64) -> Text {
  "M {point(angle, inner).pair()} L {point(angle, outer).pair()}"
}

pub fn arc(from: F64, to: F64, radius: F64) -> Text {
  "M {point(from, radius).pair()} {sweep(from, to, radius)}"
}

pub fn wedge(from: F64, to: F64, inner: F64, outer: F64) -> Text {
  "{arc(from, to, outer)} L {point(to, inner).pair()} {sweep(to, from, inner)} Z"
}

// This is drawn in two halves, since one SVG arc can't go all the way round.
fn sweep(from: F64, to: F64, radius: F64) -> Text {
  half = "A {radius.to_fixed(1)} {radius.to_fixed(1)} 0 0 {if to >= from { 1 } else { 0 }}"
  "{half} {point((from + to) / 2.0, radius).pair()} {half} {point(to, radius).pair()}"
}

pub fn degrees_across(width: F64, radius: F64) -> F64 { width / radius * 360.0 / tau }

// The measurements for one tune. `bottom` and `top` are steps of the staff, and `head` is the
// radius of a note's head.
pub type Layout { key: Key, lap: Int, bars: Int, bottom: Int, top: Int, pub readonly head: F64 }

pub fn Layout.new(tune: Draft) -> Layout {
  key = tune.dials.key

  // While anyone sings in the shared range, the staff shows that, so a new voice doesn't redraw it.
  setting = tune.dials
  (low, high) = if setting.is_range_shared() {
    (setting.low, setting.high)
  } else {
    setting.compass()
  }

  // It also has room for any lock that's out of reach.
  var bottom = key.staff_step(low), top = key.staff_step(high)
  for note in tune.notes {
    if not note.is_locked() { continue }
    bottom = min(bottom, key.staff_step(note.pitch))
    top = max(top, key.staff_step(note.pitch))
  }

  head = (4.0 * tau * staff_middle / F64(tune.lap())).clamp(6.0, 13.5)
  Layout { key, lap: tune.lap(), bars: tune.bars, bottom, top: max(top, bottom + 4), head }
}

pub fn Layout.angle(self, tick: F64) -> F64 { 360.0 * tick / F64(@lap) }

pub fn Layout.bar_angle(self, bar: Int) -> F64 { 360.0 * F64(bar) / F64(@bars) }

// What marks a tick is drawn just after it, so that a head clears the bar line.
pub fn Layout.mark_angle(self, tick: Int) -> F64 {
  @angle(F64(tick)) + degrees_across(@head, staff_inner)
}

pub fn Layout.head_angle(self, note: Note) -> F64 { @mark_angle(note.start) }

// The font size of a head's letter, when it has no sharp or flat.
pub fn Layout.letter_size(self) -> F64 { @head * 1.15 }

pub fn Layout.radius(self, written: Pitch) -> F64 { @step_radius(@key.staff_step(written)) }

fn Layout.step_radius(self, step: Int) -> F64 {
  lowest_note + (highest_note - lowest_note) * F64(step - @bottom) / F64(@top - @bottom)
}

pub fn Layout.head_point(self, note: Note) -> Point {
  point(@head_angle(note), @radius(note.pitch))
}

// The ribbon that shows how long a note is held.
pub fn Layout.tail(self, note: Note) -> Text {
  from = @head_angle(note)
  to = @angle(F64(note.end())) - degrees_across(0.7 * @head, staff_middle)
  arc(from, max(from, to), @radius(note.pitch))
}

pub fn Layout.staff_lines(self) -> List<F64> {
  steps = List.filled_by(@top - @bottom + 1, up => @bottom + up)
  steps.filter(step => step % 2 == 0).map(step => @step_radius(step))
}
