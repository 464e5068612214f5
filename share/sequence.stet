// A full class: its poses in order, and then the final rest.
import ./pose { Pose, Rest, Slot, usual_rest }
import ./series { Group, Series, Span }

// That's a new pose every 30 seconds for an hour.
pub const max_poses = 120

pub data Sequence { slots: List<Slot> = [], rest: Rest = usual_rest, groups: List<Group> = [] }
  where slots.size <= max_poses, is_in_order(slots), are_valid_series(groups, slots)

// Each pose has an id of its own, and comes after all the poses that prepare for it.
pub fn is_in_order(slots: [Slot]) -> Bool {
  claim result == every at in 0..slots.size {
    (every earlier in 0..at { slots[earlier].id != slots[at].id })
      and every id in slots[at].pose.prepared_by {
        any earlier in 0..at { slots[earlier].id == id }
      }
  }

  var seen = Set<Text>()
  for done, slot in slots {
    invariant every id: Text {
      seen.has(id) == any earlier in 0..done { slots[earlier].id == id }
    }

    if seen.has(slot.id) or not slot.pose.prepared_by.all(id => seen.has(id)) { return false }
    seen.add(slot.id)
  }

  true
}

// Each series has two poses or more, begins with one that has sides, and shares none with another.
fn are_valid_series(groups: [Group], slots: [Slot]) -> Bool {
  claim result == every at in 0..groups.size { is_valid_series(groups, at, slots) }

  var spans = List<Span>()
  for done, group in groups {
    invariant spans.size == done
    invariant every at in 0..done {
      groups[at].series.span(slots) == spans[at] and is_valid_series(groups, at, slots)
    }

    span = group.series.span(slots) else return false
    if span.first >= span.last or not slots[span.first].pose.has_sides { return false }
    if spans.any(other => other.overlaps(span)) { return false }
    spans.push(span)
  }

  true
}

spec fn is_valid_series(groups: [Group], at: Int, slots: [Slot]) -> Bool {
  span = groups.get(at)?.series.span(slots) else return false
  span.first < span.last and slots[span.first].pose.has_sides and every earlier in 0..at {
    groups[earlier].series.span(slots) is some(other)
      and (other.last < span.first or span.last < other.first)
  }
}

pub fn Sequence.position(self, id: Str) -> Size? { @slots.find_where(slot => slot.id == id) }

// The series that the pose at this position is in.
pub fn Sequence.series_at(self, at: Int) -> Series? {
  claim every group in @groups {
    if @is_within(at, group.series) { result == group.series }
  }

  claim if result is some(series) {
    @is_within(at, series) and any group in @groups { group.series == series }
  }

  for group in @groups {
    if group.series.span(@slots) is some(span) and span.has(at) { return group.series }
  }

  none
}

spec fn Sequence.is_within(self, at: Int, series: Series) -> Bool {
  @position(series.first) is some(first)
    and @position(series.last) is some(last)
    and first <= at <= last
}

pub fn Sequence.series_of(self, id: Str) -> Series? { @series_at(try @position(id)) }

// Why a change to a sequence can't be made.
pub type Refusal =
  | full
  | gone
  | preparation_gone(pose: Text)
  | too_early(pose: Text, preparation: Text)
  | still_needed(preparation: Text, pose: Text)
  | series_gone
  | too_few_poses(series: Text)
  | no_sides(series: Text, pose: Text)
  | overlap(series: Text, other: Text)

pub fn Refusal.message(self) -> Text {
  match self {
    :full => "A class can have up to {max_poses} poses."
    :gone => "That pose has been removed from the class."
    :preparation_gone(pose) => "A pose that you chose to prepare for {pose} has been removed."
    :too_early(pose, preparation) =>
      "{pose} has to come after {preparation}, which prepares for it."
    :still_needed(preparation, pose) =>
      "{preparation} prepares for {pose}. Change or remove {pose} first."
    :series_gone => "That series has been ungrouped."
    :too_few_poses(series) =>
      "{series} needs at least two poses, so its last has to come after its first."
    :no_sides(series, pose) =>
      "{pose} would be the first pose of {series}, so it has to have sides."
    :overlap(series, other) => "{series} would overlap {other}. A pose can be in just one series."
  }
}

pub fn Sequence.pose(self, id: Str) -> Pose { @slots[@position(id) else fail Refusal.gone].pose }

// Puts a new pose just before the one with the id `before`, or else last.
pub fn Sequence.adding(self, slot: Slot, before: Str?) -> Sequence {
  claim if succeeds {
    result.rest == @rest
      and result.groups == @groups
      and is_inserted(result.slots, @slots, slot, before)
  }

  var slots = copy @slots
  slots.insert(place_before(slots, before), slot)
  @with_parts(slots, @groups)
}

pub fn Sequence.replacing(self, id: Str, pose: Pose) -> Sequence {
  var slots = copy @slots
  slots[@position(id) else fail Refusal.gone].pose = pose
  @with_parts(slots, @groups)
}

pub fn Sequence.moving(self, id: Str, before: Str?) -> Sequence {
  claim if succeeds and before == id { result == self }
  claim if succeeds and before != id {
    result.rest == @rest
      and @position(id) is some(at)
      and is_inserted(result.slots, @slots[..at] + @slots[at + 1..], @slots[at], before)
  }

  claim if succeeds { result.keeps_series_of(self, id) }

  if before == id { return self }
  var slots = copy @slots
  slot = slots.remove(@position(id) else fail Refusal.gone)
  slots.insert(place_before(slots, before), slot)
  @with_parts(slots, @groups_after_moving(id, slots))
}

// A preparation can't be removed, since the pose that needs it would then be taught without one.
pub fn Sequence.removing(self, id: Str) -> Sequence {
  claim if succeeds { result.keeps_series_of(self, id) }

  if @slots.first_where(slot => slot.pose.prepared_by.has(id)) is some(needy) {
    fail Refusal.still_needed(@pose(id).name, needy.pose.name)
  }

  slots = @slots.filter(slot => slot.id != id)
  @with_parts(slots, @groups_after_moving(id, slots))
}

pub fn Sequence.series(self, id: Str) -> Series {
  @groups.first_where(group => group.id == id)?.series else fail Refusal.series_gone
}

pub fn Sequence.grouping(self, group: Group) -> Sequence { @with_parts(@slots, @groups + [group]) }

pub fn Sequence.regrouping(self, id: Str, series: Series) -> Sequence {
  var groups = copy @groups
  groups[@groups.find_where(group => group.id == id) else fail Refusal.series_gone].series = series
  @with_parts(@slots, groups)
}

pub fn Sequence.ungrouping(self, id: Str) -> Sequence {
  @with_parts(@slots, @groups.filter(group => group.id != id))
}

fn Sequence.groups_after_moving(self, id: Str, slots: [Slot]) -> List<Group> {
  @groups.filter_map(group => Group {
    ..group,
    series: try group.series.after_moving(id, @slots, slots),
  })
}

// Moving or removing a pose makes no series, and changes no series' name or rounds. One that the
// pose wasn't in keeps its first and last pose too.
spec fn Sequence.keeps_series_of(self, was: Sequence, id: Str) -> Bool {
  (every now in @groups {
    any group in was.groups {
      (now.id, now.series.name) == (group.id, group.series.name)
        and (now.series.fewest, now.series.most) == (group.series.fewest, group.series.most)
    }
  })
    and every group in was.groups {
      @groups.has(group) or (was.position(id) is some(at) and was.is_within(at, group.series))
    }
}

// Whether `all` is `others` with this slot just ahead of the one called `before`, or else last.
spec fn is_inserted(all: [Slot], others: [Slot], slot: Slot, before: Str?) -> Bool {
  any at in 0..=others.size {
    others.get(at)?.id == before and all == others[..at] + [slot] + others[at..]
  }
}

fn place_before(slots: [Slot], before: Str?) -> Size {
  id = before else return slots.size
  slots.find_where(slot => slot.id == id) else fail Refusal.gone
}

fn Sequence.with_parts(self, take slots: List<Slot>, take groups: List<Group>) -> Sequence {
  claim if succeeds {
    identical(result.slots, slots)
      and identical(result.rest, @rest)
      and identical(result.groups, groups)
  }

  if slots.size > max_poses { fail Refusal.full }
  for at, slot in slots {
    for id in slot.pose.prepared_by {
      found = slots.find_where(it => it.id == id) else fail Refusal.preparation_gone(slot.pose.name)
      if found >= at {
        fail Refusal.too_early(slot.pose.name, slots[found].pose.name)
      }
    }
  }

  check_series(groups, slots)
  Sequence { slots, rest: @rest, groups }
}

fn check_series(groups: [Group], slots: [Slot]) {
  spans = groups.map(group => group.series.span(slots) else fail Refusal.gone)
  for at, span in spans {
    (name, first) = (groups[at].series.name, slots[span.first].pose)
    if span.first >= span.last { fail Refusal.too_few_poses(name) }
    if spans[..at].find_where(other => other.overlaps(span)) is some(earlier) {
      fail Refusal.overlap(name, groups[earlier].series.name)
    }

    if not first.has_sides { fail Refusal.no_sides(name, first.name) }
  }
}
