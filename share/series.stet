// Poses that are taught one side at a time: all on the right, and then all on the left.
import ./details { Title }
import ./pose { Pose, Slot }

pub type Rounds = Int where 1 <= it <= 4, "A series can have 1 to 4 rounds."

// It has every pose from `first` to `last`, which are ids.
pub data Series { name: Title, first: Text, last: Text, fewest: Rounds, most: Rounds }
  where fewest <= most, "The most rounds can't be less than the fewest."

// A series in its class. Its name and its poses can change, so it's known by an id.
pub data Group { key id: Text, series: Series }

// A series as it's done in one version.
pub data Repeat { series: Series, rounds: Rounds } where series.fewest <= rounds <= series.most

// That's both sides of the most `Rounds`. The claim below fails if they outgrow it.
pub const max_times_done = 2 * 4

// In a series, even a pose without sides is done on both.
pub fn times_done(pose: Pose, repeat: Repeat?) -> Int {
  claim 1 <= result <= max_times_done

  if repeat is some(it) { 2 * it.rounds } else if pose.has_sides { 2 } else { 1 }
}

// The positions of a series' first and last pose.
pub data Span { first: Size, last: Size }

pub fn Span.has(self, at: Int) -> Bool { @first <= at <= @last }
pub fn Span.overlaps(self, other: Span) -> Bool { @first <= other.last and other.first <= @last }

// It's none if either pose isn't among these.
pub fn Series.span(self, slots: [Slot]) -> Span? {
  Span {
    first: try slots.find_where(slot => slot.id == @first),
    last: try slots.find_where(slot => slot.id == @last),
  }
}

// What becomes of a series when one pose is moved or removed, which turns `was` into `now`. It's
// none if just one pose is left in it.
pub fn Series.after_moving(self, id: Str, was: [Slot], now: [Slot]) -> Series? {
  span = @span(was) else panic("a class has the poses of its series")
  poses = was[span.first..span.last + 1]
  if poses.all(slot => slot.id != id) { return self }

  others = poses.filter(slot => slot.id != id)
  var left = Series { ..self, first: others[0].id, last: others[others.size - 1].id }
  if now.find_where(slot => slot.id == id) is some(at) {
    if now.get(at + 1)?.id == left.first {
      left.first = id
    } else if now.get(at - 1)?.id == left.last {
      left.last = id
    }
  }

  if left.first == left.last { none } else { left }
}
