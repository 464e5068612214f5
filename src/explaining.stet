// Says in a teacher's words what the planner did to a class, and why.
import ../share/hold { clock }
import ../share/pose { Priority, Range }
import ../share/sequence { Sequence }
import ../share/version { Length, Version }
import ./lineup { Entry, Lineup }
import ./misfit { Misfit }
import ./planner { Cuts }
import ./reach { Reach }
import ./rounds { Turn }

// A pose is `:spared` if it stays though a more important one was dropped, or an equal one was and
// this is a preparation or a way in.
pub type PlanChange = left_out | round_cut | round_spared | dropped | spared | shortened

pub data Note { change: PlanChange, name: Text, reason: Text }

// A class at one length. If it doesn't fit there's no version, and `problem` says what to do.
pub data Plan {
  key length: Length,
  version: Version? = none,
  left_out: List<Text> = [],  // the ids of those poses
  notes: List<Note> = [],
  problem: Text = "",
}

pub fn plans(sequence: Sequence) -> List<Plan> { Length.all.map(length => plan(sequence, length)) }

fn plan(sequence: Sequence, length: Length) -> Plan {
  cuts = planner.cut(sequence, length)
  lineup = cuts.lineup
  left_out = lineup.left_out.map(entry => entry.id)
  first_notes = left_out_notes(lineup.left_out, length) + cuts.turns.map(round_note)
  version = cuts.version() catch misfit {
    problem = advice(misfit, length.seconds(), lineup)
    return Plan { length, left_out, notes: first_notes, problem }
  }

  notes = first_notes + drop_notes(cuts) + spared_notes(cuts) + shortening_notes(version)
  Plan { length, version, left_out, notes }
}

fn advice(misfit: Misfit, seconds: Int, lineup: Lineup) -> Text {
  has_series = lineup.entries.any(entry => entry.repeat is not none)
  match misfit {
    :essential_left_out(name) => "{name} is essential, so no version can be without it, but it's left out at this length. Allow it here, with all that it needs, or give it a lower priority."
    :too_short(longest) if not lineup.left_out.is_empty() => "With {name_or_count(lineup.left_out)} left out, the class lasts {clock(longest)} at most, which is {clock(seconds - longest)} too short. Add poses, allow longer times, or leave less out."
    :too_short(longest) => "At its longest the class lasts {clock(longest)}, which is {clock(seconds - longest)} too short. Add poses, or allow longer times."
    :too_long(shortest) if has_series => "With the rounds that are left, the essential poses, their preparation and ways in, and the final rest need at least {clock(shortest)}, which is {clock(shortest - seconds)} too long. Allow shorter times or fewer rounds, or make fewer poses essential."
    :too_long(shortest) => "The essential poses, their preparation and the final rest need at least {clock(shortest)}, which is {clock(shortest - seconds)} too long. Allow shorter times, or make fewer poses essential."
    :inexact => "No choice of poses was found that adds up to exactly {clock(seconds)} with equal sides. Widen the times of a few poses, or of the final rest."
    :gave_up => "There are too many choices of poses to try for exactly {clock(seconds)}, since their times hardly vary. Widen the times of a few poses, or of the final rest."
  }
}

fn name_or_count(entries: [Entry]) -> Text {
  if entries is [only] { only.pose.name } else { "{entries.size} poses" }
}

fn left_out_notes(left_out: [Entry], length: Length) -> List<Note> {
  left_out.map(entry => Note {
    change: :left_out,
    name: entry.pose.name,
    reason: why_left_out(entry, left_out, length),
  })
}

fn why_left_out(entry: Entry, left_out: [Entry], length: Length) -> Text {
  if not length.admits(entry.pose) {
    return "Its teacher chose {entry.pose.lengths.label} for it."
  }

  if entry.repeat?.series is some(series)
      and series.first != entry.id
      and left_out.first_where(it => it.id == series.first) is some(way_in) {
    return "It goes with {way_in.pose.name}, which is the way into {series.name}."
  }

  preparation = left_out.first_where(it => entry.pose.prepared_by.has(it.id))
    else panic("it needs a pose that's left out")
  "It goes with {preparation.pose.name}, which prepares for it."
}

fn round_note(turn: Turn) -> Note {
  (name, number) = (turn.repeat.series.name, turn.repeat.rounds)
  if turn.is_spared {
    reason = "Round {number} stays. Without it the class would last {clock(turn.longest)} at most, which is too short."
    return Note { change: :round_spared, name, reason }
  }

  Note { change: :round_cut, name, reason: "Round {number} goes. {saving(turn.over, turn.saves)}" }
}

fn saving(over: Int, saved: Int) -> Text {
  "Even with every pose at its shortest the class was {clock(over)} over, and this saves {clock(saved)}."
}

// Follows the drops in the order that they were made, with how far over the class was before each.
fn drop_notes(cuts: Cuts) -> List<Note> {
  Cuts { length, lineup, dropped, .. } = cuts
  var over = Reach(lineup.entries, lineup.rest).least - length.seconds(), notes = List<Note>()
  for entry in dropped {
    saved = entry.shortest_total()
    need = if over > 0 {
      saving(over, saved)
    } else {
      "With it, the class couldn't add up to exactly {clock(length.seconds())} with equal sides."
    }

    needy = dropped.filter(it => it.needs().has(entry.id)).map(it => it.pose.name)
    freed = if needy.is_empty() { "" } else { ", and no longer needed for {needy.join(" or ")}" }
    notes.push(Note {
      change: :dropped,
      name: entry.pose.name,
      reason: "{rank(entry.pose.priority)}{freed}. {need}",
    })

    over -= saved
  }

  notes
}

fn spared_notes(cuts: Cuts) -> List<Note> {
  highest_dropped = cuts.dropped.map(entry => Int(entry.pose.priority)).max() else return []
  kept = cuts.kept()
  needed = Set.of(kept.flat_map(entry => entry.needs()))
  spared = kept.filter(entry => {
    priority = Int(entry.pose.priority)
    priority < highest_dropped or (priority == highest_dropped and needed.has(entry.id))
  })

  spared.map(entry => Note {
    change: :spared,
    name: entry.pose.name,
    reason: "{rank(entry.pose.priority)}, but {why_spared(entry, kept, cuts)}.",
  })
}

fn why_spared(entry: Entry, kept: [Entry], cuts: Cuts) -> Text {
  needy = kept.filter(it => it.pose.prepared_by.has(entry.id)).map(it => it.pose.name)
  if entry.repeat is some(repeat)
      and repeat.series.first == entry.id
      and kept.count(it => it.repeat == repeat) > 1 {
    also = if needy.is_empty() { "" } else { ", and prepares for {needy.join(" and ")}" }
    return "it's the way into {repeat.series.name}{also}"
  }

  if not needy.is_empty() { return "it prepares for {needy.join(" and ")}" }

  seconds = cuts.length.seconds()
  if Reach(kept, cuts.lineup.rest).without(entry).has(seconds) { return "there's room for it now" }
  "without it the other poses couldn't fill exactly {clock(seconds)}"
}

fn shortening_notes(version: Version) -> List<Note> {
  var notes = version.poses.filter_map(timed => {
    pose = timed.pose
    is_per_side = pose.has_sides or timed.repeat is not none
    shortening(pose.name, rank(pose.priority), pose.time, timed.seconds, is_per_side)
  })

  rest = version.rest
  if shortening(rest.name, "The final rest", rest.time, version.rest_seconds, false) is some(note) {
    notes.push(note)
  }

  notes
}

fn shortening(name: Str, rank: Str, time: Range, seconds: Int, is_per_side: Bool) -> Note? {
  (shortest, longest) = (time.shortest.seconds, time.longest.seconds)
  if seconds == longest { return none }

  side = if is_per_side { " a side" } else { "" }
  amount = if seconds == shortest {
    "all"
  } else {
    "{clock(longest - seconds)} of the {clock(longest - shortest)}"
  }

  reason =
    "From {time.longest} to {clock(seconds)}{side}. {rank}, giving up {amount} that it can spare."
  Note { change: :shortened, name, reason }
}

fn rank(priority: Priority) -> Text {
  if priority is :essential { "Essential" } else { "{priority.label} priority" }
}
