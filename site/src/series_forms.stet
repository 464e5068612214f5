// The dialogs in which a teacher makes or changes a series.
import editing { Draft }
import ../../share/pose { Slot }
import ../../share/series { Group, Series }
import ../../src/poses
import ./form_dialog { FormDialog }
import ./layout { Field }

pub view NewSeriesDialog(class_id: Text, slots: List<Slot>, on.close) {
  var draft = Draft<Series>.blank().preset((edit new) => {
    new.fewest.set(1)
    new.most.set(2)
  })

  <FormDialog
    title="Make a series"
    accept="Make it"
    edits={edit @draft}
    key={class_id}
    on.submit={
      _ = await Server.poses.add_series(class_id, form)
      form.reset()
      on.close()
    }
    on.close={on.close()}
  >
    <SeriesFields series={edit @draft} slots={slots}/>
  </FormDialog>
}

pub view SeriesDialog(class_id: Text, group: Group, slots: List<Slot>, on.close) {
  var draft = Draft.of(group.series)

  <FormDialog
    title="Edit a series"
    edits={edit @draft}
    key={group.id}
    on.submit={
      await Server.poses.update_series(class_id, group.id, form)
      on.close()
    }
    on.close={on.close()}
  >
    <SeriesFields series={edit @draft} slots={slots}/>
  </FormDialog>
}

view SeriesFields(edit series: Draft<Series>, slots: List<Slot>) {
  <p class="muted">
    "A round is all of its poses on the right, and then all on the left. The first must have sides."
  </p>
  <Field label="Name" value={edit @series.name} required autofocus autocomplete="off"/>
  <PoseChoice label="First pose" id={edit @series.first} slots={slots}/>
  <PoseChoice label="Last pose" id={edit @series.last} slots={slots}/>
  <div class="pair">
    <Field label="Fewest rounds" value={edit @series.fewest} inputmode="numeric" required/>
    <Field label="Most rounds" value={edit @series.most} inputmode="numeric" required/>
  </div>
  <small class="muted">"From 1 to 4. When time is short, rounds go before any pose does."</small>
}

// The same pose can come twice, so each is shown with its place.
view PoseChoice(label: Str, edit id: Draft<Text>, slots: List<Slot>) {
  <div>
    <label>
      {label}
      <select value={edit @id} required>
        <option value="">"Choose a pose"</option>
        for at, slot in slots {
          <option value={slot.id}>"{at + 1}. {slot.pose.name}"</option>
        }
      </select>
    </label>
  </div>
}
