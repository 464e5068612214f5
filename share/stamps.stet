// When a decision on a class is stopped. The page sends back what it showed, and src/review.stet
// refuses the decision if that differs at all from the class as it stands.
// - Sending for review, taking back and deleting send a `Stamp`.
// - Release and Send back send a `Reviewed`. It's the one that the screen was opened with, until
//   they're stopped or the lead teacher makes a change of their own. So each stops just once.
// - Withdraw sends only the number of the release that's on offer.
import ./version { Length, Version }

// The class as someone saw it. It has the teacher's name and the versions too, since a release has
// those, and they can change without a new revision.
pub data Stamp { id: Text, revision: Int, teacher: Text, outlines: List<Outline> }

// What tells two versions of one revision apart: the poses that are kept, their times, and the
// rounds of those that are in a series.
pub data Outline {
  length: Length,
  holds: List<(Text, Int)>,
  rounds: List<(Text, Int)>,
  rest_seconds: Int,
}

pub fn outline(version: Version) -> Outline {
  holds = version.poses.map(timed => (timed.id, timed.seconds))
  rounds = version.poses.filter_map(timed => timed.repeat.map(it => (timed.id, Int(it.rounds))))
  Outline { length: version.length, holds, rounds, rest_seconds: version.rest_seconds }
}

// Sending a class for review isn't one of these, since it leaves nothing new to read.
pub table Change | words: Str {
  edited         | "edited it"
  taken_back     | "taken it out of review"
  sent_back      | "sent it back"
  released       | "released it"
  withdrawn      | "withdrawn it"
}

// The class as one person saw it. A stamp can't say whose a change was, or show a withdrawal, so
// this also has how often other people have made each kind of change.
pub data Reviewed { stamp: Stamp, by_others: List<(Change, Int)>, is_own_class: Bool }

// What other people have done since `was`. A teacher's new name is taken for their own doing.
fn Reviewed.news_since(self, was: Reviewed) -> List<Str> {
  var news = @by_others.filter(it => not was.by_others.has(it)).map(((change, _)) => change.words)
  if not @is_own_class and @stamp.teacher != was.stamp.teacher {
    news.push("changed its teacher's name")
  }

  news
}

// Whether a review screen may go on from `was` to this with no stop. If only the versions differ,
// that's the work of a new planner, and not the lead teacher's own.
pub fn Reviewed.is_own_change_of(self, was: Reviewed) -> Bool {
  is_revised = @stamp.revision != was.stamp.revision or @stamp.teacher != was.stamp.teacher
  is_revised and @news_since(was).is_empty()
}

pub fn Reviewed.reason_to_stop(self, was: Reviewed) -> Text {
  news = @news_since(was)
  what = if news.is_empty() { "" } else { "Someone else has {news.join(" and ")}. " }
  "This class has changed since you opened it. {what}Look it over, and press again to go ahead."
}
