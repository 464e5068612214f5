// Times in a class, which are all counted in seconds.

// A time that a teacher gives a pose. Nothing can be held for longer than the whole class.
pub data Hold { seconds: Int } where 5 <= seconds <= 3600 and seconds % 5 == 0

pub Hold is Shown {
  fn text(self) -> Text { clock(@seconds) }
}

pub Hold is FromText {
  misfit = "must be a time such as 1:30, 45s or 2m, in steps of 5 seconds and up to an hour"

  fn read(text: Str) -> Hold? {
    seconds = try seconds_in(text.trim())
    if 5 <= seconds <= 3600 and seconds % 5 == 0 { Hold { seconds } } else { none }
  }
}

// A bare number isn't read, since "30" could mean seconds or minutes.
fn seconds_in(text: Str) -> Int? {
  if text.strip_suffix("s") is some(seconds) { return small_number(seconds.trim()) }
  if text.strip_suffix("m") is some(minutes) { return (try small_number(minutes.trim())) * 60 }

  (minutes, some(rest)) = text.cut(':') else return none
  seconds = try small_number(rest)
  if rest.size != 2 or seconds >= 60 { return none }
  (try small_number(minutes)) * 60 + seconds
}

fn small_number(digits: Str) -> Int? { Int(try u16.of(try digits.parse_digits(10))) }

// Writes 90 as "1:30".
pub fn clock(seconds: Int) -> Text { "{seconds / 60}:{(seconds % 60).zero_pad(2)}" }
