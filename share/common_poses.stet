// Well-known poses, which the pose form suggests so that a teacher needn't type them out.
import text_search
import ./details { Remark, Title }
import ./figure { Figure }
import ./pose { Pose, Range }

pub table CommonPose | title: Title | figure: Figure | has_sides: Bool | shortest: Int
    | longest: Int | cue: Remark {
  breathing     | "Seated breathing"      | :seated        | false | 60  | 240 | "Sit tall, close your eyes, and let each out-breath lengthen."
  cat_cow       | "Cat and cow"           | :all_fours     | false | 45  | 120 | "Arch as you breathe in, and round as you breathe out."
  child         | "Child's pose"          | :child         | false | 45  | 150 | "Sink the hips toward the heels, and rest the forehead."
  needle        | "Thread the needle"     | :all_fours     | true  | 45  | 120 | "Slide one arm under the other, and rest on that shoulder."
  down_dog      | "Downward dog"          | :down_dog      | false | 45  | 120 | "Press the floor away. Bend the knees to keep the spine long."
  mountain      | "Mountain"              | :standing      | false | 30  | 60  | "Stand evenly on both feet, and soften the shoulders."
  sun           | "Sun salutations"       | :reach         | false | 180 | 480 | "One breath to each movement, at your own pace."
  fold          | "Standing forward fold" | :fold          | false | 45  | 90  | "Hinge at the hips, and let the head hang heavy."
  chair         | "Chair"                 | :chair         | false | 30  | 60  | "Sit back with the weight in the heels, and lift the chest."
  lunge         | "Low lunge"             | :lunge         | true  | 45  | 120 | "Front knee over the ankle. Let the hips sink forward."
  warrior_one   | "Warrior I"             | :warrior_one   | true  | 45  | 75  | "Root the back heel, and reach up from the waist."
  warrior_two   | "Warrior II"            | :warrior_two   | true  | 45  | 90  | "Bend the front knee, and gaze over the front hand."
  warrior_three | "Warrior III"           | :warrior_three | true  | 30  | 60  | "Keep the hips level, and reach back through the heel."
  triangle      | "Triangle"              | :triangle      | true  | 45  | 90  | "Lengthen both sides of the waist before you lower the hand."
  side_angle    | "Extended side angle"   | :side_angle    | true  | 45  | 75  | "Make one long line from the back heel to the fingertips."
  half_moon     | "Half moon"             | :half_moon     | true  | 30  | 60  | "Rest the lower hand on a block, and stack the hips."
  tree          | "Tree"                  | :tree          | true  | 45  | 90  | "Foot on the calf or the thigh, never the knee. Steady your gaze."
  garland       | "Garland squat"         | :squat         | false | 45  | 120 | "Press the knees apart with the elbows, and lift the heart."
  plank         | "Plank"                 | :plank         | false | 30  | 60  | "Draw the belly in. Lower the knees if the back sags."
  crow          | "Crow"                  | :crow          | false | 60  | 180 | "Knees high on the arms. Look forward, and lift one foot at a time."
  boat          | "Boat"                  | :boat          | false | 45  | 90  | "Lift the chest, and bend the knees if the back rounds."
  cobra         | "Cobra"                 | :cobra         | false | 45  | 90  | "Elbows in. Lift with the back more than the hands."
  camel         | "Camel"                 | :camel         | false | 60  | 120 | "Hips over the knees. Lift the chest before you lean back."
  bridge        | "Bridge"                | :bridge        | false | 60  | 150 | "Press into the feet, and roll up one vertebra at a time."
  wheel         | "Wheel"                 | :wheel         | false | 60  | 150 | "Keep the feet parallel. Stay in Bridge if the wrists or back complain."
  pigeon        | "Pigeon"                | :pigeon        | true  | 60  | 240 | "Level the hips, and ease off if you feel it in the knee."
  butterfly     | "Butterfly"             | :seated        | false | 90  | 300 | "Soles together. Let the knees fall, and lean forward."
  seated_fold   | "Seated forward fold"   | :seated_fold   | false | 60  | 240 | "Lead with the chest, and hold wherever you reach."
  twist         | "Seated twist"          | :twist         | true  | 45  | 120 | "Grow taller as you breathe in, and turn as you breathe out."
  knees_in      | "Knees to chest"        | :knees_in      | false | 30  | 90  | "Hug the shins, and rock gently from side to side."
  lying_twist   | "Reclined twist"        | :knees_in      | true  | 45  | 180 | "Let the knees fall to one side, with both shoulders down."
  legs_up       | "Legs up the wall"      | :legs_up       | false | 120 | 420 | "Hips near the wall, arms wide. There's nothing to do."
}

pub fn CommonPose.pose(self) -> Pose {
  Pose {
    name: @title,
    cue: @cue,
    figure: @figure,
    has_sides: @has_sides,
    time: Range.of(@shortest, @longest),
  }
}

// The poses whose names begin with what was typed come first.
pub fn matching(typed: Str) -> List<CommonPose> {
  found = CommonPose.all.filter(common => text_search.contains(common.title, typed))
  found.sorted_by(common => not common.title.lower_ascii().starts_with(typed.lower_ascii()))
}

expect matching("War")[..4] == [:warrior_one, :warrior_two, :warrior_three, :down_dog]

test "each common pose has times that a teacher could have typed" (common: CommonPose) {
  expect common.pose().time.allows(common.shortest)
}
