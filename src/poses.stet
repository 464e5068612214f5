// Changes to a class's poses, series and final rest. Each touches just one, so two people can work
// on different ones at once.
import calls { Edit, Seen }
import server/backend { Tx }
import ../share/pose { Pose, Rest, Slot }
import ../share/sequence { Refusal, Sequence }
import ../share/series { Group, Series }
import ./access
import ./classes
import ./state { Draft, State }

// The pose goes just before the one with the id `before`, or else last.
export mutation add(edit db: State, edit tx: Tx, class_id: Text, before: Text?, pose: Pose) {
  claim if succeeds {
    sequence_edit(old db, db, tx, class_id) is some((was, now)) and any added in now.slots {
      was.adding(Slot { id: added.id, pose }, before) returns asked and now == asked
    }
  }

  slot = Slot { id: tx.new_id(), pose }
  _ = change(edit db, tx, class_id, sequence => sequence.adding(slot, before))
}

export mutation update(
  edit db: State,
  edit tx: Tx,
  class_id: Text,
  id: Text,
  pose: Edit<Pose>,
) -> Pose {
  claim if succeeds {
    sequence_edit(old db, db, tx, class_id) is some((was, now))
      and now.rest == was.rest
      and now.groups == was.groups
      and now.slots.size == was.slots.size
      and was.position(id) is some(at)
      and pose.over(was.slots[at].pose) returns asked
      and (now.slots[at], result) == (Slot { id, pose: asked }, asked)
      and every other in 0..was.slots.size { other == at or now.slots[other] == was.slots[other] }
  }

  saved =
    change(edit db, tx, class_id, sequence => sequence.replacing(id, pose.over(sequence.pose(id))))
  saved.slots[saved.position(id) else panic("it was just saved")].pose
}

export mutation move(edit db: State, edit tx: Tx, class_id: Text, id: Text, before: Text?) {
  claim if succeeds {
    sequence_edit(old db, db, tx, class_id) is some((was, now))
      and was.moving(id, before) returns asked
      and now == asked
  }

  _ = change(edit db, tx, class_id, sequence => sequence.moving(id, before))
}

export mutation remove(edit db: State, edit tx: Tx, class_id: Text, seen: Seen<Slot>) {
  claim if succeeds {
    sequence_edit(old db, db, tx, class_id) is some((was, now))
      and now.rest == was.rest
      and now.slots == was.slots.filter(slot => slot.id != seen.value.id)
      and was.removing(seen.value.id) returns asked
      and now.groups == asked.groups
  }

  id = seen.value.id
  _ = change(edit db, tx, class_id, sequence => {
    seen.check_unchanged(Slot { id, pose: sequence.pose(id) })
    sequence.removing(id)
  })
}

export mutation update_rest(edit db: State, edit tx: Tx, class_id: Text, rest: Edit<Rest>) -> Rest {
  claim if succeeds {
    sequence_edit(old db, db, tx, class_id) is some((was, now))
      and rest.over(was.rest) returns asked
      and (now.rest, result) == (asked, asked)
      and now.slots == was.slots
      and now.groups == was.groups
  }

  change(edit db, tx, class_id, sequence => Sequence {
    ..sequence,
    rest: rest.over(sequence.rest),
  }).rest
}

// Returns the new series' id.
export mutation add_series(edit db: State, edit tx: Tx, class_id: Text, series: Series) -> Text {
  claim if succeeds {
    groups_edit(old db, db, tx, class_id) is some((was, now))
      and now == was + [Group { id: result, series }]
  }

  group = Group { id: tx.new_id(), series }
  _ = change(edit db, tx, class_id, sequence => sequence.grouping(group))
  group.id
}

export mutation update_series(
  edit db: State,
  edit tx: Tx,
  class_id: Text,
  id: Text,
  series: Edit<Series>,
) -> Series {
  claim if succeeds {
    groups_edit(old db, db, tx, class_id) is some((was, now))
      and now.size == was.size
      and was.find_where(group => group.id == id) is some(at)
      and series.over(was[at].series) returns asked
      and (now[at], result) == (Group { id, series: asked }, asked)
      and every other in 0..was.size { other == at or now[other] == was[other] }
  }

  saved = change(
    edit db,
    tx,
    class_id,
    sequence => sequence.regrouping(id, series.over(sequence.series(id))),
  )
  saved.series(id) catch _ { panic("it was just saved") }
}

export mutation ungroup(edit db: State, edit tx: Tx, class_id: Text, seen: Seen<Group>) {
  claim if succeeds {
    groups_edit(old db, db, tx, class_id) is some((was, now))
      and now == was.filter(group => group.id != seen.value.id)
  }

  id = seen.value.id
  _ = change(edit db, tx, class_id, sequence => {
    seen.check_unchanged(Group { id, series: sequence.series(id) })
    sequence.ungrouping(id)
  })
}

// A class's series before and after a change. It's none if the change touched anything else.
spec fn groups_edit(before: State, after: State, tx: Tx, id: Str) -> (List<Group>, List<Group>)? {
  (was, now) = try sequence_edit(before, after, tx, id)
  if now.slots == was.slots and now.rest == was.rest { (was.groups, now.groups) } else { none }
}

// A class's sequence before and after a change. It's none if the change touched its description,
// or anything outside it.
spec fn sequence_edit(before: State, after: State, tx: Tx, id: Str) -> (Sequence, Sequence)? {
  (was, now) = try classes.edit_of(before, after, tx, id)
  if now.details == was.details { (was.sequence, now.sequence) } else { none }
}

// Saves and returns what `changed` makes of the class's sequence.
fn change(
  edit db: State,
  tx: Tx,
  class_id: Str,
  changed: fn(Sequence) -> Sequence fails Refusal | calls.CallError,
) -> Sequence {
  claim if succeeds {
    sequence_edit(old db, db, tx, class_id) is some((was, now))
      and changed(was) returns asked
      and (now, result) == (asked, asked)
  }

  class = access.class_to_change(db, tx, class_id)
  sequence = changed(class.draft.sequence) catch Refusal(refusal) {
    fail calls.invalid(refusal.message())
  }

  classes.save_edit(edit db, tx, class, Draft { ..class.draft, sequence })
  sequence
}
