// How the studio's screens word a pose's times and its preparation.
import ../../share/hold { clock }
import ../../share/pose { Range, Slot }
import ../../share/sequence { Sequence }

// Such as "1:00–2:30 a side · after Low lunge".
pub fn timing_text(slot: Slot, sequence: Sequence) -> Text {
  var text = range_text(slot.pose.time)
  if slot.pose.has_sides { text.add(" a side") }
  if not slot.pose.prepared_by.is_empty() {
    text.add(" · after {preparation_names(slot, sequence)}")
  }

  text
}

pub fn range_text(time: Range) -> Text {
  if time.shortest == time.longest { "{time.shortest}" } else { "{time.shortest}–{time.longest}" }
}

pub fn time_text(seconds: Int?, has_sides: Bool) -> Text {
  held = seconds else return "Dropped"
  if has_sides { "2 × {clock(held)}" } else { clock(held) }
}

pub fn preparation_names(slot: Slot, sequence: Sequence) -> Text {
  preparations = sequence.slots.filter(it => slot.pose.prepared_by.has(it.id))
  preparations.map(it => distinct_name(it, sequence)).join(", ")
}

// A name that comes more than once is counted, as in "Low lunge (2 of 3)". A pose's place in the
// class would change whenever another was added ahead of it.
fn distinct_name(slot: Slot, sequence: Sequence) -> Text {
  namesakes = sequence.slots.filter(it => it.pose.name == slot.pose.name)
  if namesakes.size == 1 { return slot.pose.name }
  at = namesakes.find_where(it => it.id == slot.id) else panic("the pose is in the class")
  "{slot.pose.name} ({at + 1} of {namesakes.size})"
}
