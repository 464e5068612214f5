// The parts of a class, as its teacher describes them.
import ./details { Remark, Title }
import ./figure { Figure }
import ./hold { Hold }

// From the least important to the most. An essential pose is never dropped.
pub table Priority | label: Str {
  low              | "Low"
  medium           | "Medium"
  high             | "High"
  essential        | "Essential"
}

// A teacher's choice of the versions that a pose may be in.
pub table LengthChoice | label: Str          | least_minutes: Int {
  every_length         | "Every length"      | 20
  from_forty           | "40 and 60 minutes" | 40
  hour_only            | "60 minutes only"   | 60
}

pub data Range { shortest: Hold, longest: Hold }
  where shortest.seconds <= longest.seconds, "The longest time can't be less than the shortest."

pub fn Range.of(shortest: Int, longest: Int) -> Range {
  Range { shortest: Hold { seconds: shortest }, longest: Hold { seconds: longest } }
}

pub fn Range.allows(self, seconds: Int) -> Bool { @shortest.seconds <= seconds <= @longest.seconds }

// If a pose has sides or is in a series, its times are for each side.
pub data Pose {
  name: Title,
  cue: Remark = "",
  figure: Figure = :seated,
  has_sides: Bool = false,
  time: Range,
  priority: Priority = :medium,
  prepared_by: List<Text> = [],  // the ids of earlier poses, all of which it needs
  lengths: LengthChoice = :every_length,
} where Set.of(prepared_by).size == prepared_by.size, "Choose each preparation just once."

// A pose at its place in a class. The same pose can come twice, so it's known by an id.
pub data Slot { key id: Text, pose: Pose }

// The final rest isn't among a class's poses, so nothing can move it or drop it.
pub data Rest { name: Title, cue: Remark = "", time: Range }

pub const usual_rest = Rest {
  name: "Savasana",
  cue: "Lie back, let the breath go its own way, and be still.",
  time: Range.of(180, 480),
}
