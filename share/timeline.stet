// The timed sequence that a member reads. The brief's four promises are claimed here, about the
// very steps that are sent.
import ./figure { Figure }
import ./sequence { Sequence }
import ./series { Repeat }
import ./version { Timed, Version, keep_order }

pub type Part = whole | right | left | rest

// Such as round 1 of 2 of Standing.
pub data Round { series: Text, number: Int, count: Int }

pub fn Round.label(self) -> Text { "round {@number} of {@count}" }

// The final rest's `pose_id` is empty.
pub data Step {
  pose_id: Text,
  name: Text,
  cue: Text,
  figure: Figure,
  prepared_by: List<Text>,
  part: Part,
  seconds: Int,
  round: Round? = none,
}

pub fn Step.title(self) -> Text {
  if @part is :right | :left { "{@name}, {@part.name} side" } else { @name }
}

// Just one step of each pose is its first.
pub fn Step.is_first(self) -> Bool { @part is :whole | :right and (@round?.number else 1) == 1 }

pub fn steps(version: Version) -> List<Step> {
  // It adds up exactly to the advertised time.
  claim result.sum(step => step.seconds) == version.length.minutes * 60

  // It ends with the final rest, in the teacher's words and for a time that they allowed.
  claim result.last() is some(last)
    and last.part is :rest
    and (last.name, last.cue) == (version.rest.name, version.rest.cue)
    and version.rest.time.shortest.seconds <= last.seconds <= version.rest.time.longest.seconds

  // The left side gets the same poses as the right, in the same order, rounds and times.
  claim are_mirrored(result)

  // Outside a series, a right side is followed by the left, and no left side comes alone.
  claim every at in 0..result.size { is_balanced_at(result, at) }

  // A series is done all on the right and then all on the left, round after round, with no break.
  claim has_each_series(result, version.poses, version.poses.size)

  // No step comes without the poses that prepare for it.
  claim every at in 0..result.size { is_prepared_at(result, at) }

  // Every pose is there, with the preparation and the sides that its teacher gave it.
  claim every timed in version.poses {
    any step in result { begins(step, timed) }
  }

  // The poses come in the version's order, and the only rest is the final one.
  claim pose_ids(result) == version.poses.map(timed => timed.id)
  claim result.count(step => step.part is :rest) == 1

  // Nobody is told to hold a pose for longer or shorter than its teacher allowed.
  claim every step in result {
    step.part is :rest or any timed in version.poses {
      timed.id == step.pose_id
        and timed.pose.time.shortest.seconds <= step.seconds <= timed.pose.time.longest.seconds
    }
  }

  var found = List<Step>(), done = 0
  while done < version.poses.size {
    invariant 0 <= done <= version.poses.size and is_between_blocks(version.poses, done)
    invariant are_steps_of(found, version.poses[..done])
    invariant has_each_series(found, version.poses, done)
    invariant every at in 0..found.size { is_prepared_at(found, at) }

    end = end_of_block(version.poses, done)
    more = steps_of_block(version.poses[done..end])
    proof joined_steps(found, version.poses[..done], more, version.poses[done..end])
    prove version.poses[..done] + version.poses[done..end] == version.poses[..end]
    proof joined_series(found, more, version.poses, done, end)
    proof joined_preparation(found, more, version, done, end)
    found.extend(more)
    done = end
  }

  proof keeps_series(found, [rest_step(version)], version.poses, done)
  found.push(rest_step(version))
  found
}

// Every version in a release is cut from its class, so members get the poses in the teacher's
// order.
pub proof fn keeps_teachers_order(version: Version, sequence: Sequence) {
  require version.is_cut_from(sequence)
  claim if steps(version) returns found { keep_order(pose_ids(found), sequence.slots) }
}

// A block is the poses of a series, or else one pose by itself.
fn end_of_block(poses: [Timed], from: Size) -> Size {
  proved require from < poses.size
  claim from < result <= poses.size and is_block(poses[from..result])
  claim is_between_blocks(poses, result)

  repeat = poses[from].repeat else return from + 1
  var end = from + 1
  while end < poses.size and poses[end].repeat == repeat { end += 1 }

  end
}

fn steps_of_block(block: [Timed]) -> List<Step> {
  proved require is_block(block)
  claim are_steps_of(result, block) and begin_in_order(result, block)
  claim if block[0].repeat is some(repeat) { result == in_rounds(block, repeat, repeat.rounds) }

  first = block[0]
  repeat = first.repeat else {
    if first.pose.has_sides { return both_sides(block, none) }
    return [step_of(first, :whole, none)]
  }

  var found = List<Step>()
  for number in 1..=repeat.rounds {
    invariant found == in_rounds(block, repeat, number - 1)

    found.extend(both_sides(block, Round {
      series: repeat.series.name,
      number,
      count: repeat.rounds,
    }))
  }

  proof rounds_are_steps(block, repeat, repeat.rounds)
  found
}

fn both_sides(block: [Timed], round: Round?) -> List<Step> {
  block.map(timed => step_of(timed, :right, round))
    + block.map(timed => step_of(timed, :left, round))
}

fn step_of(timed: Timed, part: Part, round: Round?) -> Step {
  claim (result.pose_id, result.seconds, result.part, result.round)
    == (timed.id, timed.seconds, part, round)

  pose = timed.pose
  Step {
    pose_id: timed.id,
    name: pose.name,
    cue: pose.cue,
    figure: pose.figure,
    prepared_by: pose.prepared_by,
    part,
    seconds: timed.seconds,
    round,
  }
}

fn rest_step(version: Version) -> Step {
  rest = version.rest
  Step {
    pose_id: "",
    name: rest.name,
    cue: rest.cue,
    figure: :lying,
    prepared_by: [],
    part: :rest,
    seconds: version.rest_seconds,
  }
}

// How far into the class the step at this position begins.
pub fn start_of(steps: [Step], at: Size) -> Int { steps[..at].sum(step => step.seconds) }

// Which step is under way this far into the class. It's none once the class is over.
pub fn position_at(steps: [Step], seconds: Int) -> Size? {
  var end = 0
  for at, step in steps {
    end += step.seconds
    if seconds < end { return at }
  }

  none
}

// A pose is counted at its right side, and in a series, in the first round.
spec fn pose_ids(steps: [Step]) -> [Text] {
  steps.filter(step => step.is_first()).map(step => step.pose_id)
}

spec fn are_mirrored(steps: [Step]) -> Bool {
  on_side(steps, :left) == on_side(steps, :right).map(step => Step { ..step, part: :left })
}

spec fn on_side(steps: [Step], part: Part) -> [Step] { steps.filter(step => step.part == part) }

// Each series among the first `count` poses is among these steps, with all of its rounds in a row.
spec fn has_each_series(steps: [Step], poses: [Timed], count: Int) -> Bool {
  every to in 0..=min(count, poses.size) {
    every from in 0..to {
      if poses[from].repeat is some(repeat) and is_whole_series(poses, from, to) {
        has_in_a_row(steps, in_rounds(poses[from..to], repeat, repeat.rounds))
      }
    }
  }
}

spec fn has_in_a_row(steps: [Step], some_steps: [Step]) -> Bool {
  any at in 0..=steps.size - some_steps.size { steps[at..at + some_steps.size] == some_steps }
}

spec fn is_whole_series(poses: [Timed], from: Int, to: Int) -> Bool {
  repeat = poses.get(from)?.repeat
  poses.get(from - 1)?.repeat != repeat
    and poses.get(to)?.repeat != repeat
    and every at in from..to { poses.get(at)?.repeat == repeat }
}

// The first `number` rounds of a series.
spec fn in_rounds(poses: [Timed], repeat: Repeat, number: Int) -> [Step] {
  if not 1 <= number <= repeat.rounds { return [] }
  round = Round { series: repeat.series.name, number, count: repeat.rounds }
  in_rounds(poses, repeat, number - 1)
    + poses.map(timed => step_of(timed, :right, round))
    + poses.map(timed => step_of(timed, :left, round))
}

spec fn is_balanced_at(steps: [Step], at: Int) -> Bool {
  step = steps.get(at) else return false
  if step.round is not none { return true }
  match step.part {
    :right => steps.get(at + 1) == Step { ..step, part: :left }
    :left => steps.get(at - 1) == Step { ..step, part: :right }
    :whole | :rest => true
  }
}

spec fn is_prepared_at(steps: [Step], at: Int) -> Bool {
  step = steps.get(at) else return false
  every id in step.prepared_by {
    any earlier in 0..at { steps[earlier].pose_id == id }
  }
}

spec fn begins(step: Step, timed: Timed) -> Bool {
  step.pose_id == timed.id
    and step.name == timed.pose.name
    and step.cue == timed.pose.cue
    and step.figure == timed.pose.figure
    and step.seconds == timed.seconds
    and step.prepared_by == timed.pose.prepared_by
    and (step.round is none) == (timed.repeat is none)
    and (if timed.pose.has_sides or timed.repeat is not none {
      step.part is :right
    } else {
      step.part is :whole
    })
}

// ## The proof of `steps`, which goes a block at a time

spec fn is_block(poses: [Timed]) -> Bool {
  poses.size > 0
    and (poses[0].repeat is not none or poses.size == 1)
    and every timed in poses { timed.repeat == poses[0].repeat }
}

spec fn is_between_blocks(poses: [Timed], at: Int) -> Bool {
  poses.get(at)?.repeat is none or poses.get(at)?.repeat != poses.get(at - 1)?.repeat
}

spec fn are_steps_of(steps: [Step], poses: [Timed]) -> Bool {
  steps.sum(step => step.seconds) == poses.sum(timed => timed.total()) and have_just(steps, poses)
}

spec fn have_just(steps: [Step], poses: [Timed]) -> Bool {
  are_mirrored(steps)
    and pose_ids(steps) == poses.map(timed => timed.id)
    and (every at in 0..steps.size { is_balanced_at(steps, at) })
    and (every timed in poses {
      any step in steps { begins(step, timed) }
    })
    and every step in steps {
      any timed in poses { is_step_of(step, timed) }
    }
}

spec fn is_step_of(step: Step, timed: Timed) -> Bool {
  step.part is not :rest
    and step.pose_id == timed.id
    and step.seconds == timed.seconds
    and step.prepared_by == timed.pose.prepared_by
}

// The first steps are the block's poses in order, and any others are those again.
spec fn begin_in_order(steps: [Step], block: [Timed]) -> Bool {
  steps.size >= block.size and every at in 0..block.size { is_step_of(steps[at], block[at]) }
}

// Each side of a round takes the block's time, and the left mirrors the right.
proof fn one_round(block: [Timed], round: Round, right: [Step], left: [Step]) {
  require right == block.map(timed => step_of(timed, :right, round))
  require left == block.map(timed => step_of(timed, :left, round))
  claim right.sum(step => step.seconds) == block.sum(timed => timed.seconds)
  claim left.sum(step => step.seconds) == block.sum(timed => timed.seconds)
  claim are_mirrored(right + left)
  claim pose_ids(left).is_empty()
  claim if round.number == 1 {
    pose_ids(right) == block.map(timed => timed.id)
  } else {
    pose_ids(right).is_empty()
  }

  prove on_side(right, :right) == right and on_side(right, :left).is_empty()
  prove left == right.map(step => Step { ..step, part: :left })
}

// By induction on the number of rounds.
proof fn rounds_are_steps(block: [Timed], repeat: Repeat, number: Int) {
  require is_block(block) and block[0].repeat == repeat and 1 <= number <= repeat.rounds

  spec found = in_rounds(block, repeat, number)
  claim found.sum(step => step.seconds) == 2 * number * block.sum(timed => timed.seconds)
  claim block.sum(timed => timed.total()) == 2 * repeat.rounds * block.sum(timed => timed.seconds)
  claim have_just(found, block) and begin_in_order(found, block)
  claim every step in found { step.round is not none }

  round = Round { series: repeat.series.name, number, count: repeat.rounds }
  right = block.map(timed => step_of(timed, :right, round))
  left = block.map(timed => step_of(timed, :left, round))
  earlier = in_rounds(block, repeat, number - 1)
  if number > 1 { rounds_are_steps(block, repeat, number - 1) }
  one_round(block, round, right, left)
  prove found == earlier + (right + left)
  joined_mirrors(earlier, right + left)
  prove pose_ids(right + left) == pose_ids(right) + pose_ids(left)
  prove pose_ids(earlier + (right + left)) == pose_ids(earlier) + pose_ids(right + left)
  if number == 1 { prove earlier.is_empty() }
  prove every at in 0..block.size { begins(found[at], block[at]) or number > 1 }
  prove every step in right + left {
    any timed in block { is_step_of(step, timed) }
  }

  block_total(block, repeat)
}

proof fn block_total(block: [Timed], repeat: Repeat) {
  require every timed in block { timed.repeat == repeat }
  claim block.sum(timed => timed.total()) == 2 * repeat.rounds * block.sum(timed => timed.seconds)

  if block.size > 0 { block_total(block[1..], repeat) }
}

proof fn joined_mirrors(a: [Step], b: [Step]) {
  require are_mirrored(a) and are_mirrored(b)
  claim are_mirrored(a + b)
}

// What's true of the steps so far, and of the next block's, is true of them together.
proof fn joined_steps(found: [Step], poses: [Timed], more: [Step], block: [Timed]) {
  require are_steps_of(found, poses) and are_steps_of(more, block)
  claim are_steps_of(found + more, poses + block)

  joined_mirrors(found, more)
  prove every at in 0..found.size { is_balanced_at(found + more, at) }
  prove every at in 0..more.size { is_balanced_at(found + more, found.size + at) }
  prove every at in 0..found.size + more.size { is_balanced_at(found + more, at) }
}

proof fn keeps_series(found: [Step], more: [Step], poses: [Timed], done: Int) {
  require has_each_series(found, poses, done)
  claim has_each_series(found + more, poses, done)
}

// The only series that can end within a block is that block.
proof fn joined_series(found: [Step], more: [Step], poses: [Timed], done: Int, end: Int) {
  require 0 <= done < end <= poses.size and is_block(poses[done..end])
  require is_between_blocks(poses, done) and is_between_blocks(poses, end)
  require has_each_series(found, poses, done)
  require if poses[done].repeat is some(repeat) {
    more == in_rounds(poses[done..end], repeat, repeat.rounds)
  }

  claim has_each_series(found + more, poses, end)

  prove (found + more)[found.size..found.size + more.size] == more
}

// A preparation is in an earlier block, or else earlier in this block's first side.
proof fn joined_preparation(found: [Step], more: [Step], version: Version, done: Int, end: Int) {
  spec poses = version.poses

  require 0 <= done < end <= poses.size
  require have_just(found, poses[..done]) and have_just(more, poses[done..end])
  require begin_in_order(more, poses[done..end])
  require every at in 0..found.size { is_prepared_at(found, at) }

  claim every at in 0..found.size + more.size { is_prepared_at(found + more, at) }

  all = found + more

  prove every i in done..end { all[found.size + i - done].pose_id == poses[i].id }
  prove every i in done..end {
    every id in poses[i].pose.prepared_by {
      any at in 0..found.size + i - done { all[at].pose_id == id }
    }
  }
}
