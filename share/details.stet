// How a class is described to members. A form shows the message that follows each `where`.

pub type Title = Text
  where not it.is_blank() and it.char_count() <= 80, "Give it a name of up to 80 characters."

pub type Remark = Text where it.char_count() <= 500, "Keep this to 500 characters."

pub table Level | label: Str {
  gentle        | "Gentle"
  moderate      | "Moderate"
  strong        | "Strong"
}

pub data Details { title: Title, summary: Remark = "", level: Level = :moderate }
