// A class's versions side by side, with a row for each pose.
import fields
import extra/data_table
import ../../share/hold { clock }
import ../../share/pose { Slot }
import ../../share/sequence { Sequence, max_poses }
import ../../share/timeline
import ../../share/version { Length, Version }
import ../../src/explaining { Plan }
import ./pose_text { range_text, time_text, timing_text }

// `times` has a cell for each length.
data Row { id: Text, name: Text, about: Text, cue: Text = "", times: List<Text> }

Row is fields.Fields

// One page has every pose, the final rest and the total.
const whole_class = data_table.Query { page_size: max_poses + 2 }

pub view Comparison(sequence: Sequence, plans: List<Plan>) {
  live columns = [data_table.column("name", "Pose", sortable: false, cell_class: "wrap")]
    + Length.all.map(
      length => data_table.column(
        length.name,
        "{length.minutes} min",
        numeric: true,
        has_data: false,
      )
    )
  live rows =
    sequence.slots.map(slot => pose_row(slot, sequence, plans)) + closing_rows(sequence, plans)
  live table = data_table.table(@rows, row => row.id, @columns, query: whole_class)

  <data_table.Table
    table={@table}
    label="The versions side by side"
    cards={false}
    class="comparison"
  >
    view cell(row, field) {
      if Length.from_name(field) is some(length) {
        time = row.times[Int(length)]
        <span class.dropped={time == "Dropped"} class.total={row.id == "total"}>{time}</span>
      } else {
        <b>{row.name}</b>
        <small>{row.about}</small>
        if not row.cue.is_blank() { <small class="cue">{row.cue}</small> }
      }
    }
  </data_table.Table>
}

fn pose_row(slot: Slot, sequence: Sequence, plans: [Plan]) -> Row {
  pose = slot.pose
  Row {
    id: slot.id,
    name: pose.name,
    about: "{pose.priority.label} · {timing_text(slot, sequence)}",
    cue: pose.cue,
    times: cells(plans, version => time_text(version, slot.id)),
  }
}

fn closing_rows(sequence: Sequence, plans: [Plan]) -> List<Row> {
  rest = sequence.rest
  rests = cells(plans, version => clock(version.rest_seconds))
  totals = cells(plans, version => clock(timeline.steps(version).sum(step => step.seconds)))
  [
    Row {
      id: "final rest",
      name: rest.name,
      about: "Final rest · {range_text(rest.time)}",
      cue: rest.cue,
      times: rests,
    },
    Row { id: "total", name: "Total", about: "", times: totals },
  ]
}

fn cells(plans: [Plan], cell: fn(Version) -> Text) -> List<Text> {
  plans.map(plan => if plan.version is some(version) { cell(version) } else { "–" })
}
