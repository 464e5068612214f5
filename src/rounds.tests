import ../share/class_helpers {
  class_with, class_with_spared_round, series_of, slot_of, standing, warriors,
}
import ../share/pose { Range, Slot }
import ../share/sequence { Sequence }
import ../share/series { Rounds, Series }
import ../share/timeline
import ./planner_helpers { drawn_class, drawn_class_with_choices, planned }
import ./planner

test "Warriors loses two rounds and no pose in 20 minutes, and nothing in 40 or 60" {
  steps = timeline.steps(planner.fit(warriors(), :short))
  side = ["Lunge 30", "Warrior 60", "Triangle 60", "Dog 30"].join(", ")
  expect steps.map(step => "{step.name} {step.seconds}").join(", ")
    == "Breathing 120, {side}, {side}, {side}, {side}, Bridge 180, Savasana 180"
  expect steps[1..17].chunks(4).map(it => it.count(step => step.part is :left)) == [0, 4, 0, 4]

  longer = planner.fit(warriors(), each(:medium, :full))
  expect longer.rounds_of(standing) == 4 and timeline.steps(longer).size == 35
}

test "a series stops at its fewest rounds, and only then is a pose dropped" {
  expect planned(warriors(fewest: 3))
    == "Breathing 1×2:00, Lunge 6×0:30, Warrior 6×1:00, Dog 6×0:30, Bridge 1×3:00, rest 3:00"
}

test "a round is spared if the class would be too short without it" {
  expect planned(class_with_spared_round()) == "A 4×2:00, B 4×2:00, rest 4:00"
}

// Each has two poses with sides and fixed times, and from 1 to `most` rounds.
fn two_series(
  a: (Duration, Duration, Rounds),
  b: (Duration, Duration, Rounds),
  rest: Range,
) -> Sequence {
  slots: List<Slot> = [
    slot_of("A1", a.0, a.0, has_sides: true),
    slot_of("A2", a.1, a.1, has_sides: true),
    slot_of("B1", b.0, b.0, has_sides: true),
    slot_of("B2", b.1, b.1, has_sides: true),
  ]
  series = [
    series_of(slots[2], slots[3], 1, b.2, name: "B"),
    series_of(slots[0], slots[1], 1, a.2, name: "A"),
  ]
  class_with(slots, series, rest)
}

test "a round goes from the series with the most left, and then where it saves most" {
  expect planned(two_series((30s, 30s, 4), (60s, 90s, 2), Range.of(300, 600)))
    == "A1 4×0:30, A2 4×0:30, B1 4×1:00, B2 4×1:30, rest 6:00"
  expect planned(two_series((30s, 30s, 4), (60s, 90s, 2), Range.of(420, 720)))
    == "A1 4×0:30, A2 4×0:30, B1 2×1:00, B2 2×1:30, rest 11:00"
}

test "among equals, a round goes from the series that's later in the class" {
  expect planned(two_series((60s, 60s, 2), (60s, 60s, 2), Range.of(300, 600)))
    == "A1 4×1:00, A2 4×1:00, B1 2×1:00, B2 2×1:00, rest 8:00"
}

test "when a round is spared, the next series is tried" {
  expect planned(two_series((30s, 30s, 2), (60s, 120s, 2), Range.of(360, 360)))
    == "A1 2×0:30, A2 2×0:30, B1 4×1:00, B2 4×2:00, rest 6:00"
}

// ## A slow model, written from the ticket, which tries every choice of poses

// A pose's id is its position. `rounds` goes by the series' name.
type Model { class: Sequence, rounds: Map<Text, Int> }

fn position(id: Str) -> Int { id.to_int() else panic("an id is a position") }

fn Model.series_of(self, at: Int) -> Series? {
  @class.groups
    .map(group => group.series)
    .first_where(it => position(it.first) <= at <= position(it.last))
}

fn Model.times(self, at: Int) -> Int {
  if @series_of(at) is some(series) { return 2 * @rounds[series.name] }
  if @class.slots[at].pose.has_sides { 2 } else { 1 }
}

// In 20 minutes, that's any pose that isn't for every length, and any that needs such a pose.
fn Model.is_left_out(self, at: Int) -> Bool {
  pose = @class.slots[at].pose
  way_in = @series_of(at).map(series => position(series.first)) else at
  pose.lengths is not :every_length
    or pose.prepared_by.any(id => @is_left_out(position(id)))
    or (way_in != at and @is_left_out(way_in))
}

fn Model.kept(self, gone: [Int]) -> List<Int> {
  all = List.filled_by<Int>(@class.slots.size, at => at)
  all.filter(at => not gone.has(at) and not @is_left_out(at))
}

fn Model.shortest(self, gone: [Int]) -> Int {
  @class.rest.time.shortest.seconds
    + @kept(gone).sum(at => @times(at) * @class.slots[at].pose.time.shortest.seconds)
}

fn Model.longest(self) -> Int {
  @class.rest.time.longest.seconds
    + @kept([]).sum(at => @times(at) * @class.slots[at].pose.time.longest.seconds)
}

fn Model.without_round(self, series: Series) -> Model {
  var rounds = copy @rounds
  rounds[series.name] -= 1
  Model { class: @class, rounds }
}

fn model_rounds(class: Sequence) -> Model {
  var model = Model {
    class,
    rounds: Map.of(class.groups.map(group => group.series), it => (Text(it.name), Int(it.most))),
  }

  while model.shortest([]) > 1200 {
    ranked = class.groups.map(group => group.series).sorted_by(it => {
      (-model.rounds[it.name], model.without_round(it).shortest([]), -position(it.first))
    })

    next = ranked.first_where(it => {
      model.rounds[it.name] > it.fewest and model.without_round(it).longest() >= 1200
    })

    model = model.without_round(next else break)
  }

  model
}

fn Model.is_needed(self, at: Int, gone: [Int]) -> Bool {
  @kept(gone).any(other => {
    @class.slots[other].pose.prepared_by.has("{at}")
      or (other != at and @series_of(other)?.first == "{at}")
  })
}

fn Model.order(self) -> List<Int> {
  var gone = List<Int>()
  loop {
    free = @kept(gone).filter(at => {
      @class.slots[at].pose.priority is not :essential and not @is_needed(at, gone)
    })

    next = free.min_by(at => (Int(@class.slots[at].pose.priority), @shortest([at]), -at))
    gone.push(next else return gone)
  }
}

fn Model.fits(self, gone: [Int]) -> Bool {
  if @shortest(gone) > 1200 or gone.any(at => @is_needed(at, gone)) { return false }
  rest = @class.rest.time
  var totals = List.filled_by(241, i => rest.allows(5 * i))
  for at in @kept(gone) {
    (time, times) = (@class.slots[at].pose.time, @times(at))
    var next = List.filled(241, false)
    for i, is_made in totals {
      if not is_made { continue }
      for hold in time.shortest.seconds / 5..=time.longest.seconds / 5 {
        if i + times * hold <= 240 { next[i + times * hold] = true }
      }
    }

    totals = next
  }

  totals[240]
}

// Every choice among these, beginning with those that leave out the later ones.
fn choices(among: [Int]) -> List<List<Int>> {
  List.filled_by(1 << among.size, bits => {
    List.filled_by(among.size, i => i).filter(i => (bits >> i) & 1 == 1).map(i => among[i])
  })
}

// It goes no further down the order than it has to, and while the class is too long, spares a pose
// only if it has to. After that, just the least important poses that make it add up go.
fn Model.drops(self) -> List<Int>? {
  for at, slot in @class.slots {
    if slot.pose.priority is :essential and @is_left_out(at) { return none }
  }

  order = @order()
  for count in 0..=order.size {
    for spared in choices(order[..count].reversed()) {
      var gone = order[..count].filter(at => not spared.has(at))
      if not @fits(gone) { continue }
      while gone.size > 0 and @shortest(gone[..gone.size - 1]) <= 1200 { _ = gone.pop() }
      more = choices(order.filter(at => not gone.has(at))).first_where(it => @fits(gone + it))
      return gone + (more else panic("one choice was just found"))
    }
  }

  none
}

test "the planner keeps just the rounds and the poses that the model does" (seed: u64) {
  set_time_limit(2m)
  class = each(drawn_class(seed), drawn_class_with_choices(seed))
  model = model_rounds(class)
  expected = model.drops().map(gone => model.kept(gone).map(at => (at, model.times(at))))
  version = planner.version_of(class, :short)
  expect version.map(it => it.poses.map(timed => (position(timed.id), timed.times()))) == expected
  expect planner.lengths_that_fit(class).has(:short) == (expected is not none)
  if version is some(found) { expect found.is_cut_from(class) }
}
