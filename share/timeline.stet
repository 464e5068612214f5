// The timed sequence that a member reads. The brief's four promises are claimed here, about the
// very steps that are sent.
import ./figure { Figure }
import ./sequence { Sequence }
import ./version { Timed, Version, keep_order }

pub type Part = whole | right | left | rest

// The final rest's `pose_id` is empty.
pub data Step {
  pose_id: Text,
  name: Text,
  cue: Text,
  figure: Figure,
  prepared_by: List<Text>,
  part: Part,
  seconds: Int,
}

pub fn Step.title(self) -> Text {
  if @part is :right | :left { "{@name}, {@part.name} side" } else { @name }
}

pub fn steps(version: Version) -> List<Step> {
  // It adds up exactly to the advertised time.
  claim result.sum(step => step.seconds) == version.length.minutes * 60

  // It ends with the final rest, in the teacher's words and for a time that they allowed.
  claim result.last() is some(last)
    and last.part is :rest
    and (last.name, last.cue) == (version.rest.name, version.rest.cue)
    and version.rest.time.shortest.seconds <= last.seconds <= version.rest.time.longest.seconds

  // A right side is followed by the left, for the same time, and no left side comes alone.
  claim every at in 0..result.size { is_balanced_at(result, at) }

  // No step comes without the poses that prepare for it.
  claim every at in 0..result.size { is_prepared_at(result, at) }

  // Every pose is there, with the preparation and the sides that its teacher gave it.
  claim every timed in version.poses {
    any step in result { begins(step, timed) }
  }

  // The poses come in the version's order, each just once, and the only rest is the final one.
  claim pose_ids(result) == version.poses.map(timed => timed.id)
  claim result.count(step => step.part is :rest) == 1

  // Nobody is told to hold a pose for longer or shorter than its teacher allowed.
  claim every step in result {
    step.part is :rest or any timed in version.poses {
      timed.id == step.pose_id
        and timed.pose.time.shortest.seconds <= step.seconds <= timed.pose.time.longest.seconds
    }
  }

  var found = List<Step>()
  for done, timed in version.poses {
    invariant found.sum(step => step.seconds) == version.poses[..done].sum(it => it.total())
    invariant every i in 0..done {
      any at in 0..found.size { begins(found[at], version.poses[i]) }
    }

    invariant every at in 0..found.size { is_prepared_at(found, at) }
    invariant pose_ids(found) == version.poses[..done].map(it => it.id)
    invariant found.count(step => step.part is :rest) == 0

    prove every id in timed.pose.prepared_by {
      any i in 0..done { version.poses[i].id == id }
    }

    prove every id in timed.pose.prepared_by {
      any at in 0..found.size { found[at].pose_id == id }
    }

    if timed.pose.has_sides {
      found.push(step_of(timed, :right))
      found.push(step_of(timed, :left))
    } else {
      found.push(step_of(timed, :whole))
    }
  }

  found.push(rest_step(version))
  found
}

// Every version in a release is cut from its class, so members get the poses in the teacher's
// order.
pub proof fn keeps_teachers_order(version: Version, sequence: Sequence) {
  require version.is_cut_from(sequence)
  claim if steps(version) returns found { keep_order(pose_ids(found), sequence.slots) }
}

fn step_of(timed: Timed, part: Part) -> Step {
  pose = timed.pose
  Step {
    pose_id: timed.id,
    name: pose.name,
    cue: pose.cue,
    figure: pose.figure,
    prepared_by: pose.prepared_by,
    part,
    seconds: timed.seconds,
  }
}

fn rest_step(version: Version) -> Step {
  rest = version.rest
  Step {
    pose_id: "",
    name: rest.name,
    cue: rest.cue,
    figure: :lying,
    prepared_by: [],
    part: :rest,
    seconds: version.rest_seconds,
  }
}

// How far into the class the step at this position begins.
pub fn start_of(steps: [Step], at: Size) -> Int { steps[..at].sum(step => step.seconds) }

// Which step is under way this far into the class. It's none once the class is over.
pub fn position_at(steps: [Step], seconds: Int) -> Size? {
  var end = 0
  for at, step in steps {
    end += step.seconds
    if seconds < end { return at }
  }

  none
}

// A pose with sides is counted at its right side.
spec fn pose_ids(steps: [Step]) -> [Text] {
  steps.filter(step => step.part is :whole | :right).map(step => step.pose_id)
}

spec fn is_balanced_at(steps: [Step], at: Int) -> Bool {
  step = steps.get(at) else return false
  match step.part {
    :right => steps.get(at + 1) == Step { ..step, part: :left }
    :left => steps.get(at - 1) == Step { ..step, part: :right }
    :whole | :rest => true
  }
}

spec fn is_prepared_at(steps: [Step], at: Int) -> Bool {
  step = steps.get(at) else return false
  every id in step.prepared_by {
    any earlier in 0..at { steps[earlier].pose_id == id }
  }
}

spec fn begins(step: Step, timed: Timed) -> Bool {
  step.pose_id == timed.id
    and step.name == timed.pose.name
    and step.cue == timed.pose.cue
    and step.figure == timed.pose.figure
    and step.seconds == timed.seconds
    and step.prepared_by == timed.pose.prepared_by
    and (if timed.pose.has_sides { step.part is :right } else { step.part is :whole })
}
