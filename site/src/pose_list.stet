// A class's poses in order, each with the time that it gets in the version that's being looked at.
import calls
import icons { Icon }
import extra/sortable { Sortable }
import widgets/dialog
import widgets/menus
import ../../share/hold { clock }
import ../../share/pose { Priority, Rest, Slot }
import ../../share/sequence { Sequence }
import ../../share/series { Group }
import ../../share/version { Version }
import ../../src/explaining { Plan }
import ../../src/poses
import ./drawing { Drawing }
import ./fate { Fate }
import ./pose_forms { NewPoseDialog, PoseDialog, RestDialog }
import ./pose_text { allowed_rounds_text, range_text, timing_text }
import ./series_forms { NewSeriesDialog, SeriesDialog }

// The dialog that's open.
type Form = new_pose(before: Text?) | pose(id: Text) | new_series | series(id: Text) | rest

pub view PoseList(class_id: Text, sequence: Sequence, plan: Plan) {
  var open: Form? = none

  // A move shows at once. If the server refuses it, the pose goes back and a notice says why.
  live arranged = {
    var moved = copy sequence
    for call in Server.poses.move.pending {
      moved = moved.moving(call.args.id, call.args.before) catch _ { continue }
    }

    moved
  }

  <div class="poses">
    if sequence.slots.is_empty() {
      <p class="empty">
        "Add the poses in the order that you teach them. The final rest always comes last."
      </p>
    } else {
      <p class="heads">
        <span>"The full class"</span>
        if plan.version is not none { <span>"In {plan.length.minutes} minutes"</span> }
      </p>
      <Sortable
        items={@arranged.slots}
        id={slot => slot.id}
        name={slot => slot.pose.name}
        label="Poses"
        on.move={Server.poses.move(class_id, value.id, value.before)}
      >
        view row(slot) {
          series = @arranged.series_of(slot.id)
          <div class="entry" class.in-series={series is not none}>
            for group in @arranged.groups if group.series.first == slot.id {
              <SeriesRow class_id={class_id} group={group} plan={plan} on.open={@open = value}/>
            }
            <PoseRow
              class_id={class_id}
              slot={slot}
              sequence={sequence}
              plan={plan}
              on.open={@open = value}
            />
            if series is some(it) and it.last == slot.id {
              <p class="series-end">"End of {it.name}"</p>
            }
          </div>
        }
      </Sortable>
    }
    <div class="row">
      <button class="add" on.click={@open = :new_pose(none)}>
        <Icon name={icons.plus}/>"Add a pose"
      </button>
      if sequence.slots.size >= 2 {
        <button class="add" on.click={@open = :new_series}>
          <Icon name={icons.repeat}/>"Make a series"
        </button>
      }
    </div>
    <RestRow rest={sequence.rest} version={plan.version} on.edit={@open = :rest}/>
  </div>
  if @open is some(shown) {
    <OpenForm shown={shown} class_id={class_id} sequence={sequence} on.close={@open = none}/>
  }
}

view OpenForm(shown: Form, class_id: Text, sequence: Sequence, on.close) {
  match shown {
    :new_pose(before) => <NewPoseDialog
      class_id={class_id}
      before={before}
      earlier={slots_before(sequence, before)}
      is_in_series={
        before is some(id) and sequence.series_of(id) is some(series) and series.first != id
      }
      on.close={on.close()}
    />
    :pose(id) => if sequence.position(id) is some(at) {
      <PoseDialog
        class_id={class_id}
        slot={sequence.slots[at]}
        earlier={slots_before(sequence, id)}
        is_in_series={sequence.series_at(at) is not none}
        on.close={on.close()}
      />
    } else {
      <p class="alert warning" role="status">
        "Someone has removed the pose that you were editing."
      </p>
    }
    :new_series => <NewSeriesDialog
      class_id={class_id}
      slots={sequence.slots}
      on.close={on.close()}
    />
    :series(id) => if sequence.groups.first_where(it => it.id == id) is some(group) {
      <SeriesDialog class_id={class_id} group={group} slots={sequence.slots} on.close={on.close()}/>
    } else {
      <p class="alert warning" role="status">
        "Someone has ungrouped the series that you were editing."
      </p>
    }
    :rest => <RestDialog class_id={class_id} rest={sequence.rest} on.close={on.close()}/>
  }
}

fn slots_before(sequence: Sequence, id: Str?) -> List<Slot> {
  sequence.slots[..(sequence.slots.find_where(slot => slot.id == id) else sequence.slots.size)]
}

view PoseRow(class_id: Text, slot: Slot, sequence: Sequence, plan: Plan, on.open: Form) {
  live pose = slot.pose
  live pose_fate = fate.of_pose(plan, slot.id)
  live decision = calls.deciding_on(slot)

  fn remove() {
    if await dialog.confirm(
      "Remove {@pose.name} from the class?",
      accept: "Remove it",
      is_destructive: true,
    ) {
      await Server.poses.remove(class_id, @decision.seen)
    }
  }

  <div class="pose" class.dropped={@pose_fate is :dropped} class.left-out={@pose_fate is :left_out}>
    <span class="place wide-only">"{slots_before(sequence, slot.id).size + 1}"</span>
    <Drawing figure={@pose.figure}/>
    <div class="about">
      <p>
        <button
          class="plain name"
          aria-label="Edit {@pose.name}"
          on.click={on.open(:pose(slot.id))}
        >
          {@pose.name}
        </button> <PriorityBadge priority={@pose.priority}/>
        if @pose.lengths is not :every_length {
          <span class="saved-for">{@pose.lengths.label}</span>
        }
      </p>
      <small>{timing_text(slot, sequence)}</small>
    </div>
    <Given shown={@pose_fate}/>
    <menus.Menu class="ghost icon small" aria-label="More for {@pose.name}">
      view label() { <Icon name={icons.ellipsis}/> }
      <menus.MenuItem on.click={on.open(:pose(slot.id))}>"Edit"</menus.MenuItem>
      <menus.MenuItem on.click={on.open(:new_pose(slot.id))}>"Add a pose before"</menus.MenuItem>
      <menus.MenuItem on.click={await remove()}>"Remove"</menus.MenuItem>
    </menus.Menu>
  </div>
}

// This heads the first pose of a series.
view SeriesRow(class_id: Text, group: Group, plan: Plan, on.open: Form) {
  live series = group.series
  live decision = calls.deciding_on(group)

  <div class="series">
    <Icon name={icons.repeat}/>
    <div class="about">
      <p>
        <button
          class="plain name"
          aria-label="Edit the series {@series.name}"
          on.click={on.open(:series(group.id))}
        >
          {@series.name}
        </button>
      </p>
      <small>"Series · {allowed_rounds_text(@series)}"</small>
    </div>
    <Given shown={fate.of_series(plan, @series)}/>
    <menus.Menu class="ghost icon small" aria-label="More for the series {@series.name}">
      view label() { <Icon name={icons.ellipsis}/> }
      <menus.MenuItem on.click={on.open(:series(group.id))}>"Edit"</menus.MenuItem>
      <menus.MenuItem on.click={await Server.poses.ungroup(class_id, @decision.seen)}>
        "Ungroup"
      </menus.MenuItem>
    </menus.Menu>
  </div>
}

view RestRow(rest: Rest, version: Version?, on.edit) {
  <div class="pose rest">
    <Drawing figure={:lying}/>
    <div class="about">
      <p>
        <button class="plain name" aria-label="Edit {rest.name}" on.click={on.edit()}>
          {rest.name}
        </button> <span class="badge">"Final rest"</span>
      </p>
      <small>{range_text(rest.time)}</small>
    </div>
    if version is some(shown) { <p class="given">{clock(shown.rest_seconds)}</p> }
    <button class="ghost icon small" aria-label="Edit the final rest" on.click={on.edit()}>
      <Icon name={icons.pencil}/>
    </button>
  </div>
}

view Given(shown: Fate) {
  if shown is not :no_version { <p class="given">{shown.text()}</p> }
}

view PriorityBadge(priority: Priority) {
  <span class="priority priority-{priority.name}">{priority.label}</span>
}
