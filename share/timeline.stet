// The timed sequence that a member reads. The brief's four promises are claimed here, about the
// very steps that are sent.
import ./figure { Figure }
import ./sequence { Sequence }
import ./series { Repeat }
import ./version { Timed, Version, keep_order }

pub type Part = whole | right | left | rest

// Such as round 1 of 2 of Standing.
pub data Round { series: Text, number: Int, count: Int }

pub fn Round.label(self) -> Text { "round {@number} of {@count}" }

// The final rest's `pose_id` is empty.
pub data Step {
  pose_id: Text,
  name: Text,
  cue: Text,
  figure: Figure,
  prepared_by: List<Text>,
  part: Part,
  seconds: Int,
  round: Round? = none,
}

pub fn Step.title(self) -> Text {
  if @part is :right | :left { "{@name}, {@part.name} side" } else { @name }
}

// Just one step of each pose is its first.
pub fn Step.is_first(self) -> Bool { @part is :whole | :right and (@round?.number else 1) == 1 }

pub fn steps(version: Version) -> List<Step> {
  // It adds up exactly to the advertised time.
  claim result.sum(step => step.seconds) == version.length.minutes * 60

  // It ends with the final rest, in the teacher's words and for a time that they allowed.
  claim result.last() is some(last)
    and last.part is :rest
    and (last.name, last.cue) == (version.rest.name, version.rest.cue)
    and version.rest.time.shortest.seconds <= last.seconds <= version.rest.time.longest.seconds

  // The left side gets the same poses as the right, in the same order, rounds and times.
  claim on_side(result, :left) == on_side(result, :right).map(step => Step { ..step, part: :left })

  // Outside a series, a right side is followed by the left, and no left side comes alone.
  claim every at in 0..result.size { is_balanced_at(result, at) }

  // A series is done all on the right and then all on the left, round after round, with no break.
  claim every from in 0..version.poses.size {
    every to in from + 1..=version.poses.size {
      if version.poses[from].repeat is some(repeat) and is_whole_series(version.poses, from, to) {
        any at in 0..=result.size {
          result[at..].starts_with(in_rounds(version.poses[from..to], repeat, repeat.rounds))
        }
      }
    }
  }

  // No step comes without the poses that prepare for it.
  claim every at in 0..result.size { is_prepared_at(result, at) }

  // Every pose is there, with the preparation and the sides that its teacher gave it.
  claim every timed in version.poses {
    any step in result { begins(step, timed) }
  }

  // The poses come in the version's order, and the only rest is the final one.
  claim pose_ids(result) == version.poses.map(timed => timed.id)
  claim result.count(step => step.part is :rest) == 1

  // Nobody is told to hold a pose for longer or shorter than its teacher allowed.
  claim every step in result {
    step.part is :rest or any timed in version.poses {
      timed.id == step.pose_id
        and timed.pose.time.shortest.seconds <= step.seconds <= timed.pose.time.longest.seconds
    }
  }

  var found = List<Step>(), done = 0
  while done < version.poses.size {
    end = end_of_block(version.poses, done)
    found.extend(steps_of_block(version.poses[done..end]))
    done = end
  }

  found.push(rest_step(version))
  found
}

// Every version in a release is cut from its class, so members get the poses in the teacher's
// order.
pub proof fn keeps_teachers_order(version: Version, sequence: Sequence) {
  require version.is_cut_from(sequence)
  claim if steps(version) returns found { keep_order(pose_ids(found), sequence.slots) }
}

// A block is the poses of a series, or else one pose by itself.
fn end_of_block(poses: [Timed], from: Size) -> Size {
  repeat = poses[from].repeat else return from + 1
  var end = from + 1
  while end < poses.size and poses[end].repeat == repeat { end += 1 }
  end
}

fn steps_of_block(block: [Timed]) -> List<Step> {
  first = block[0]
  repeat = first.repeat else {
    if first.pose.has_sides { return both_sides(block, none) }
    return [step_of(first, :whole, none)]
  }

  var found = List<Step>()
  for number in 1..=repeat.rounds {
    found.extend(both_sides(block, Round {
      series: repeat.series.name,
      number,
      count: repeat.rounds,
    }))
  }

  found
}

fn both_sides(block: [Timed], round: Round?) -> List<Step> {
  block.map(timed => step_of(timed, :right, round))
    + block.map(timed => step_of(timed, :left, round))
}

fn step_of(timed: Timed, part: Part, round: Round?) -> Step {
  pose = timed.pose
  Step {
    pose_id: timed.id,
    name: pose.name,
    cue: pose.cue,
    figure: pose.figure,
    prepared_by: pose.prepared_by,
    part,
    seconds: timed.seconds,
    round,
  }
}

fn rest_step(version: Version) -> Step {
  rest = version.rest
  Step {
    pose_id: "",
    name: rest.name,
    cue: rest.cue,
    figure: :lying,
    prepared_by: [],
    part: :rest,
    seconds: version.rest_seconds,
  }
}

// How far into the class the step at this position begins.
pub fn start_of(steps: [Step], at: Size) -> Int { steps[..at].sum(step => step.seconds) }

// Which step is under way this far into the class. It's none once the class is over.
pub fn position_at(steps: [Step], seconds: Int) -> Size? {
  var end = 0
  for at, step in steps {
    end += step.seconds
    if seconds < end { return at }
  }

  none
}

// A pose is counted at its right side, and in a series, in the first round.
spec fn pose_ids(steps: [Step]) -> [Text] {
  steps.filter(step => step.is_first()).map(step => step.pose_id)
}

spec fn on_side(steps: [Step], part: Part) -> [Step] { steps.filter(step => step.part == part) }

spec fn is_whole_series(poses: [Timed], from: Int, to: Int) -> Bool {
  repeat = poses.get(from)?.repeat
  poses.get(from - 1)?.repeat != repeat
    and poses.get(to)?.repeat != repeat
    and every at in from..to { poses.get(at)?.repeat == repeat }
}

// The first `number` rounds of a series.
spec fn in_rounds(poses: [Timed], repeat: Repeat, number: Int) -> [Step] {
  if not 1 <= number <= repeat.rounds { return [] }
  round = Round { series: repeat.series.name, number, count: repeat.rounds }
  in_rounds(poses, repeat, number - 1)
    + poses.map(timed => step_of(timed, :right, round))
    + poses.map(timed => step_of(timed, :left, round))
}

spec fn is_balanced_at(steps: [Step], at: Int) -> Bool {
  step = steps.get(at) else return false
  if step.round is not none { return true }
  match step.part {
    :right => steps.get(at + 1) == Step { ..step, part: :left }
    :left => steps.get(at - 1) == Step { ..step, part: :right }
    :whole | :rest => true
  }
}

spec fn is_prepared_at(steps: [Step], at: Int) -> Bool {
  step = steps.get(at) else return false
  every id in step.prepared_by {
    any earlier in 0..at { steps[earlier].pose_id == id }
  }
}

spec fn begins(step: Step, timed: Timed) -> Bool {
  step.pose_id == timed.id
    and step.name == timed.pose.name
    and step.cue == timed.pose.cue
    and step.figure == timed.pose.figure
    and step.seconds == timed.seconds
    and step.prepared_by == timed.pose.prepared_by
    and (step.round is none) == (timed.repeat is none)
    and (if timed.pose.has_sides or timed.repeat is not none {
      step.part is :right
    } else {
      step.part is :whole
    })
}
