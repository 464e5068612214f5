// How the studio's screens word a pose's times and its preparation, and a series' rounds.
import ../../share/pose { Range, Slot }
import ../../share/sequence { Sequence }
import ../../share/series { Series }

// Such as "1:00–2:30 a side · after Low lunge".
pub fn timing_text(slot: Slot, sequence: Sequence) -> Text {
  var text = range_text(slot.pose.time)
  if has_two_sides(slot, sequence) { text.add(" a side") }
  if not slot.pose.prepared_by.is_empty() {
    text.add(" · after {preparation_names(slot, sequence)}")
  }

  text
}

pub fn has_two_sides(slot: Slot, sequence: Sequence) -> Bool {
  slot.pose.has_sides or sequence.series_of(slot.id) is not none
}

pub fn range_text(time: Range) -> Text {
  if time.shortest == time.longest { "{time.shortest}" } else { "{time.shortest}–{time.longest}" }
}

pub fn allowed_rounds_text(series: Series) -> Text {
  most = series.most.with_noun("round", "rounds")
  if series.fewest == series.most { most } else { "{series.fewest} to {most}" }
}

// Such as "Lunge to Dog".
pub fn span_text(series: Series, sequence: Sequence) -> Text {
  ends = sequence.slots.filter(slot => slot.id == series.first or slot.id == series.last)
  ends.map(slot => distinct_name(slot, sequence)).join(" to ")
}

pub fn preparation_names(slot: Slot, sequence: Sequence) -> Text {
  preparations = sequence.slots.filter(it => slot.pose.prepared_by.has(it.id))
  preparations.map(it => distinct_name(it, sequence)).join(", ")
}

// A name that comes more than once is counted, as in "Low lunge (2 of 3)". A pose's place in the
// class would change whenever another was added ahead of it.
fn distinct_name(slot: Slot, sequence: Sequence) -> Text {
  namesakes = sequence.slots.filter(it => it.pose.name == slot.pose.name)
  if namesakes.size == 1 { return slot.pose.name }
  at = namesakes.find_where(it => it.id == slot.id) else panic("the pose is in the class")
  "{slot.pose.name} ({at + 1} of {namesakes.size})"
}
