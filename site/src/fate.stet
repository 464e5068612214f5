// What becomes of a pose or a series at one length. The list of poses and the review screen take
// both their words and their styles from this.
import ../../share/hold { clock }
import ../../share/series { Series }
import ../../share/version { Timed }
import ../../src/explaining { Plan }

// `given` is a time such as "4 × 0:30", or a number of rounds.
pub type Fate = kept(given: Text) | dropped | left_out | no_version

pub fn Fate.text(self) -> Text {
  match self {
    :kept(given) => given
    :dropped => "Dropped"
    :left_out => "Left out"
    :no_version => "–"
  }
}

pub fn of_pose(plan: Plan, id: Str) -> Fate {
  timed = plan.version?.poses.first_where(it => it.id == id) else return why_absent(plan, id)
  :kept(time_text(timed))
}

// A series goes when its first pose does.
pub fn of_series(plan: Plan, series: Series) -> Fate {
  rounds = plan.version?.rounds_of(series) else return why_absent(plan, series.first)
  :kept(rounds.with_noun("round", "rounds"))
}

fn why_absent(plan: Plan, id: Str) -> Fate {
  if plan.version is none { return :no_version }
  if plan.left_out.has(id) { :left_out } else { :dropped }
}

fn time_text(timed: Timed) -> Text {
  if timed.times() > 1 { "{timed.times()} × {clock(timed.seconds)}" } else { clock(timed.seconds) }
}
