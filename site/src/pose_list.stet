// A class's poses in order, each with the time that it gets in the version that's being looked at.
import ../../share/hold { clock }
import ../../share/pose { Priority, Range, Rest, Slot }
import ../../share/sequence { Sequence }
import ../../share/version { Version }
import ./drawing { Drawing }

pub view PoseList(sequence: Sequence, version: Version?) {
  <div class="poses">
    if sequence.slots.is_empty() {
      <p class="empty">
        "Add the poses in the order that you teach them. The final rest always comes last."
      </p>
    }
    for slot in sequence.slots {
      <PoseRow slot={slot} sequence={sequence} version={version}/>
    }
    <RestRow rest={sequence.rest} version={version}/>
  </div>
}

view PoseRow(slot: Slot, sequence: Sequence, version: Version?) {
  live pose = slot.pose
  live seconds = version?.seconds_of(slot.id)

  <div class="pose" class.dropped={version is not none and @seconds is none}>
    <Drawing figure={@pose.figure}/>
    <div class="about">
      <p><b>{@pose.name}</b> <PriorityBadge priority={@pose.priority}/></p>
      <small>
        {range_text(@pose.time)}
        if @pose.has_sides { " a side" }
        if not @pose.prepared_by.is_empty() { " · after {preparation_names(slot, sequence)}" }
      </small>
    </div>
    if version is not none {
      <p class="given">{time_text(@seconds, @pose.has_sides)}</p>
    }
  </div>
}

view RestRow(rest: Rest, version: Version?) {
  <div class="pose rest">
    <Drawing figure={:lying}/>
    <div class="about">
      <p><b>{rest.name}</b> <span class="badge">"Final rest"</span></p>
      <small>{range_text(rest.time)}</small>
    </div>
    if version is some(shown) { <p class="given">{clock(shown.rest_seconds)}</p> }
  </div>
}

pub view PriorityBadge(priority: Priority) {
  <span class="priority priority-{priority.name}">{priority.label}</span>
}

pub fn range_text(time: Range) -> Text {
  if time.shortest == time.longest { "{time.shortest}" } else { "{time.shortest}–{time.longest}" }
}

pub fn time_text(seconds: Int?, has_sides: Bool) -> Text {
  held = seconds else return "Dropped"
  if has_sides { "2 × {clock(held)}" } else { clock(held) }
}

pub fn preparation_names(slot: Slot, sequence: Sequence) -> Text {
  sequence.slots.filter(it => slot.pose.prepared_by.has(it.id)).map(it => it.pose.name).join(", ")
}
