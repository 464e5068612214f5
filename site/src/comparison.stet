// A class's versions side by side, with a row for each pose and each series.
import fields
import extra/data_table
import ../../share/hold { clock }
import ../../share/pose { Slot }
import ../../share/sequence { Sequence, max_poses }
import ../../share/series { Group }
import ../../share/timeline
import ../../share/version { Length, Version }
import ../../src/explaining { Plan }
import ./fate { Fate }
import ./pose_text { allowed_rounds_text, range_text, span_text, timing_text }

// `fates` has one for each length.
data Row { id: Text, name: Text, about: Text, cue: Text = "", fates: List<Fate> }

Row is fields.Fields

// One page has every pose, a series for each two, the final rest and the total.
const whole_class = data_table.Query { page_size: max_poses + max_poses / 2 + 2 }

pub view Comparison(sequence: Sequence, plans: List<Plan>) {
  live columns = [data_table.column("name", "Pose", sortable: false, cell_class: "wrap")]
    + Length.all.map(
      length => data_table.column(
        length.name,
        "{length.minutes} min",
        numeric: true,
        has_data: false,
      )
    )
  live rows =
    sequence.slots.flat_map(slot => rows_at(slot, sequence, plans)) + closing_rows(sequence, plans)
  live table = data_table.table(@rows, row => row.id, @columns, query: whole_class)

  <data_table.Table
    table={@table}
    label="The versions side by side"
    cards={false}
    class="comparison"
  >
    view cell(row, field) {
      if Length.from_name(field) is some(length) {
        shown = row.fates[Int(length)]
        <span
          class.dropped={shown is :dropped}
          class.muted={shown is :left_out}
          class.total={row.id == "total"}
        >
          {shown.text()}
        </span>
      } else {
        <b>{row.name}</b>
        <small>{row.about}</small>
        if not row.cue.is_blank() { <small class="cue">{row.cue}</small> }
      }
    }
  </data_table.Table>
}

// A series' row comes just before its first pose's.
fn rows_at(slot: Slot, sequence: Sequence, plans: [Plan]) -> List<Row> {
  starting = sequence.groups.filter(group => group.series.first == slot.id)
  starting.map(group => series_row(group, sequence, plans)) + [pose_row(slot, sequence, plans)]
}

fn series_row(group: Group, sequence: Sequence, plans: [Plan]) -> Row {
  series = group.series
  Row {
    id: "series {group.id}",
    name: series.name,
    about: "Series · {allowed_rounds_text(series)} · {span_text(series, sequence)}",
    fates: plans.map(plan => fate.of_series(plan, series)),
  }
}

fn pose_row(slot: Slot, sequence: Sequence, plans: [Plan]) -> Row {
  pose = slot.pose
  choice = if pose.lengths is :every_length { "" } else { " · {pose.lengths.label}" }
  Row {
    id: slot.id,
    name: pose.name,
    about: "{pose.priority.label}{choice} · {timing_text(slot, sequence)}",
    cue: pose.cue,
    fates: plans.map(plan => fate.of_pose(plan, slot.id)),
  }
}

fn closing_rows(sequence: Sequence, plans: [Plan]) -> List<Row> {
  rest = sequence.rest
  rests = in_each_version(plans, version => clock(version.rest_seconds))
  totals =
    in_each_version(plans, version => clock(timeline.steps(version).sum(step => step.seconds)))
  [
    Row {
      id: "final rest",
      name: rest.name,
      about: "Final rest · {range_text(rest.time)}",
      cue: rest.cue,
      fates: rests,
    },
    Row { id: "total", name: "Total", about: "", fates: totals },
  ]
}

fn in_each_version(plans: [Plan], given: fn(Version) -> Text) -> List<Fate> {
  plans.map(plan => if plan.version is some(version) { :kept(given(version)) } else { :no_version })
}
