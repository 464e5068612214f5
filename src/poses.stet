// Changes to a class's poses and its final rest. Each touches one pose, so two people can work on
// different ones at once.
import calls { Edit, Seen }
import server/backend { Tx }
import ../share/pose { Pose, Rest, Slot }
import ../share/sequence { Refusal, Sequence }
import ./access
import ./classes
import ./state { Draft, State }

// The pose goes just before the one with the id `before`, or else last.
export mutation add(edit db: State, edit tx: Tx, class_id: Text, before: Text?, pose: Pose) {
  slot = Slot { id: tx.new_id(), pose }
  _ = change(edit db, tx, class_id, sequence => sequence.adding(slot, before))
}

export mutation update(
  edit db: State,
  edit tx: Tx,
  class_id: Text,
  id: Text,
  pose: Edit<Pose>,
) -> Pose {
  saved =
    change(edit db, tx, class_id, sequence => sequence.replacing(id, pose.over(sequence.pose(id))))
  saved.slots[saved.position(id) else panic("it was just saved")].pose
}

export mutation move(edit db: State, edit tx: Tx, class_id: Text, id: Text, before: Text?) {
  _ = change(edit db, tx, class_id, sequence => sequence.moving(id, before))
}

export mutation remove(edit db: State, edit tx: Tx, class_id: Text, seen: Seen<Slot>) {
  id = seen.value.id
  _ = change(edit db, tx, class_id, sequence => {
    seen.check_unchanged(Slot { id, pose: sequence.pose(id) })
    sequence.removing(id)
  })
}

export mutation update_rest(edit db: State, edit tx: Tx, class_id: Text, rest: Edit<Rest>) -> Rest {
  change(edit db, tx, class_id, sequence => Sequence {
    ..sequence,
    rest: rest.over(sequence.rest),
  }).rest
}

// Saves and returns what `changed` makes of the class's sequence.
fn change(
  edit db: State,
  tx: Tx,
  class_id: Str,
  changed: fn(Sequence) -> Sequence fails Refusal | calls.CallError,
) -> Sequence {
  class = access.class_to_change(db, tx, class_id)
  sequence = changed(class.draft.sequence) catch Refusal(refusal) {
    fail calls.invalid(refusal.message())
  }

  classes.save_edit(edit db, tx, class, Draft { ..class.draft, sequence })
  sequence
}
