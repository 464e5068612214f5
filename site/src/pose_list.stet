// A class's poses in order, each with the time that it gets in the version that's being looked at.
import calls
import icons { Icon }
import extra/sortable { Sortable }
import widgets/dialog
import widgets/menus
import ../../share/hold { clock }
import ../../share/pose { Priority, Rest, Slot }
import ../../share/sequence { Sequence }
import ../../share/version { Version }
import ../../src/poses
import ./drawing { Drawing }
import ./pose_forms { NewPoseDialog, PoseDialog, RestDialog }
import ./pose_text { range_text, time_text, timing_text }

// The dialog that's open.
type Form = new_pose(before: Text?) | pose(id: Text) | rest

pub view PoseList(class_id: Text, sequence: Sequence, version: Version?) {
  var open: Form? = none

  // A move shows at once. If the server refuses it, the pose goes back and a notice says why.
  live slots = {
    var moved = copy sequence
    for call in Server.poses.move.pending {
      moved = moved.moving(call.args.id, call.args.before) catch _ { continue }
    }

    moved.slots
  }

  <div class="poses">
    if @slots.is_empty() {
      <p class="empty">
        "Add the poses in the order that you teach them. The final rest always comes last."
      </p>
    } else {
      <p class="heads">
        <span>"The full class"</span>
        if version is some(shown) { <span>"In {shown.length.minutes} minutes"</span> }
      </p>
      <Sortable
        items={@slots}
        id={slot => slot.id}
        name={slot => slot.pose.name}
        label="Poses"
        on.move={Server.poses.move(class_id, value.id, value.before)}
      >
        view row(slot) {
          <PoseRow
            class_id={class_id}
            slot={slot}
            sequence={sequence}
            version={version}
            on.open={@open = value}
          />
        }
      </Sortable>
    }
    <button class="add" on.click={@open = :new_pose(none)}>
      <Icon name={icons.plus}/>"Add a pose"
    </button>
    <RestRow rest={sequence.rest} version={version} on.edit={@open = :rest}/>
  </div>
  if @open is some(shown) {
    <OpenForm shown={shown} class_id={class_id} sequence={sequence} on.close={@open = none}/>
  }
}

view OpenForm(shown: Form, class_id: Text, sequence: Sequence, on.close) {
  match shown {
    :new_pose(before) => <NewPoseDialog
      class_id={class_id}
      before={before}
      earlier={slots_before(sequence, before)}
      on.close={on.close()}
    />
    :pose(id) => if sequence.position(id) is some(at) {
      <PoseDialog
        class_id={class_id}
        slot={sequence.slots[at]}
        earlier={slots_before(sequence, id)}
        on.close={on.close()}
      />
    } else {
      <p class="alert warning" role="status">
        "Someone has removed the pose that you were editing."
      </p>
    }
    :rest => <RestDialog class_id={class_id} rest={sequence.rest} on.close={on.close()}/>
  }
}

fn slots_before(sequence: Sequence, id: Str?) -> List<Slot> {
  sequence.slots[..(sequence.slots.find_where(slot => slot.id == id) else sequence.slots.size)]
}

view PoseRow(class_id: Text, slot: Slot, sequence: Sequence, version: Version?, on.open: Form) {
  live pose = slot.pose
  live seconds = version?.seconds_of(slot.id)
  live decision = calls.deciding_on(slot)

  fn remove() {
    if await dialog.confirm(
      "Remove {@pose.name} from the class?",
      accept: "Remove it",
      is_destructive: true,
    ) {
      await Server.poses.remove(class_id, @decision.seen)
    }
  }

  <div class="pose" class.dropped={version is not none and @seconds is none}>
    <span class="place wide-only">"{slots_before(sequence, slot.id).size + 1}"</span>
    <Drawing figure={@pose.figure}/>
    <div class="about">
      <p>
        <button
          class="plain name"
          aria-label="Edit {@pose.name}"
          on.click={on.open(:pose(slot.id))}
        >
          {@pose.name}
        </button> <PriorityBadge priority={@pose.priority}/>
      </p>
      <small>{timing_text(slot, sequence)}</small>
    </div>
    if version is not none {
      <p class="given">{time_text(@seconds, @pose.has_sides)}</p>
    }
    <menus.Menu class="ghost icon small" aria-label="More for {@pose.name}">
      view label() { <Icon name={icons.ellipsis}/> }
      <menus.MenuItem on.click={on.open(:pose(slot.id))}>"Edit"</menus.MenuItem>
      <menus.MenuItem on.click={on.open(:new_pose(slot.id))}>"Add a pose before"</menus.MenuItem>
      <menus.MenuItem on.click={await remove()}>"Remove"</menus.MenuItem>
    </menus.Menu>
  </div>
}

view RestRow(rest: Rest, version: Version?, on.edit) {
  <div class="pose rest">
    <Drawing figure={:lying}/>
    <div class="about">
      <p>
        <button class="plain name" aria-label="Edit {rest.name}" on.click={on.edit()}>
          {rest.name}
        </button> <span class="badge">"Final rest"</span>
      </p>
      <small>{range_text(rest.time)}</small>
    </div>
    if version is some(shown) { <p class="given">{clock(shown.rest_seconds)}</p> }
    <button class="ghost icon small" aria-label="Edit the final rest" on.click={on.edit()}>
      <Icon name={icons.pencil}/>
    </button>
  </div>
}

view PriorityBadge(priority: Priority) {
  <span class="priority priority-{priority.name}">{priority.label}</span>
}
