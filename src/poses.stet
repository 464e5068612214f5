// Changes to a class's poses and its final rest. Each touches one pose, so two people can work on
// different ones at once.
import calls { Edit, Seen }
import server/backend { Tx }
import ../share/pose { Pose, Rest, Slot }
import ../share/sequence { Refusal, Sequence }
import ./access
import ./classes
import ./state { Draft, State }

// The pose goes just before the one with the id `before`, or else last.
export mutation add(edit db: State, edit tx: Tx, class_id: Text, before: Text?, pose: Pose) {
  claim if succeeds {
    sequence_edit(old db, db, tx, class_id) is some((was, now)) and any added in now.slots {
      was.adding(Slot { id: added.id, pose }, before) returns asked and now == asked
    }
  }

  slot = Slot { id: tx.new_id(), pose }
  _ = change(edit db, tx, class_id, sequence => sequence.adding(slot, before))
}

export mutation update(
  edit db: State,
  edit tx: Tx,
  class_id: Text,
  id: Text,
  pose: Edit<Pose>,
) -> Pose {
  claim if succeeds {
    sequence_edit(old db, db, tx, class_id) is some((was, now))
      and now.rest == was.rest
      and now.slots.size == was.slots.size
      and was.position(id) is some(at)
      and pose.over(was.slots[at].pose) returns asked
      and (now.slots[at], result) == (Slot { id, pose: asked }, asked)
      and every other in 0..was.slots.size { other == at or now.slots[other] == was.slots[other] }
  }

  saved =
    change(edit db, tx, class_id, sequence => sequence.replacing(id, pose.over(sequence.pose(id))))
  saved.slots[saved.position(id) else panic("it was just saved")].pose
}

export mutation move(edit db: State, edit tx: Tx, class_id: Text, id: Text, before: Text?) {
  claim if succeeds {
    sequence_edit(old db, db, tx, class_id) is some((was, now))
      and was.moving(id, before) returns asked
      and now == asked
  }

  _ = change(edit db, tx, class_id, sequence => sequence.moving(id, before))
}

export mutation remove(edit db: State, edit tx: Tx, class_id: Text, seen: Seen<Slot>) {
  claim if succeeds {
    sequence_edit(old db, db, tx, class_id) is some((was, now))
      and now.rest == was.rest
      and now.slots == was.slots.filter(slot => slot.id != seen.value.id)
  }

  id = seen.value.id
  _ = change(edit db, tx, class_id, sequence => {
    seen.check_unchanged(Slot { id, pose: sequence.pose(id) })
    sequence.removing(id)
  })
}

export mutation update_rest(edit db: State, edit tx: Tx, class_id: Text, rest: Edit<Rest>) -> Rest {
  claim if succeeds {
    sequence_edit(old db, db, tx, class_id) is some((was, now))
      and rest.over(was.rest) returns asked
      and (now.rest, result) == (asked, asked)
      and now.slots == was.slots
  }

  change(edit db, tx, class_id, sequence => Sequence {
    ..sequence,
    rest: rest.over(sequence.rest),
  }).rest
}

// A class's sequence before and after a change. It's none if the change touched its description,
// or anything outside it.
spec fn sequence_edit(before: State, after: State, tx: Tx, id: Str) -> (Sequence, Sequence)? {
  (was, now) = try classes.edit_of(before, after, tx, id)
  if now.details == was.details { (was.sequence, now.sequence) } else { none }
}

// Saves and returns what `changed` makes of the class's sequence.
fn change(
  edit db: State,
  tx: Tx,
  class_id: Str,
  changed: fn(Sequence) -> Sequence fails Refusal | calls.CallError,
) -> Sequence {
  claim if succeeds {
    sequence_edit(old db, db, tx, class_id) is some((was, now))
      and changed(was) returns asked
      and (now, result) == (asked, asked)
  }

  class = access.class_to_change(db, tx, class_id)
  sequence = changed(class.draft.sequence) catch Refusal(refusal) {
    fail calls.invalid(refusal.message())
  }

  classes.save_edit(edit db, tx, class, Draft { ..class.draft, sequence })
  sequence
}
