// The dialogs in which a teacher describes a pose, or the final rest.
import editing { Draft }
import text_search
import unicode
import widgets/combobox
import ../../share/common_poses { CommonPose }
import ../../share/figure { Figure }
import ../../share/pose { LengthChoice, Pose, Priority, Range, Rest, Slot }
import ../../src/poses
import ./drawing { Drawing }
import ./form_dialog { FormDialog }
import ./layout { Field }

// `before` is the id of the pose that the new one goes ahead of, and `earlier` are those it
// follows.
pub view NewPoseDialog(
  class_id: Text,
  before: Text?,
  earlier: List<Slot>,
  is_in_series: Bool,
  on.close,
) {
  var draft = Draft<Pose>.blank()

  <FormDialog
    title="Add a pose"
    accept="Add"
    edits={edit @draft}
    key={class_id}
    on.submit={
      await Server.poses.add(class_id, before, form)
      form.reset()
      on.close()
    }
    on.close={on.close()}
  >
    <PoseFields pose={edit @draft} earlier={earlier} is_in_series={is_in_series}/>
  </FormDialog>
}

pub view PoseDialog(class_id: Text, slot: Slot, earlier: List<Slot>, is_in_series: Bool, on.close) {
  var draft = Draft.of(slot.pose)

  <FormDialog
    title="Edit a pose"
    edits={edit @draft}
    key={slot.id}
    on.submit={
      await Server.poses.update(class_id, slot.id, form)
      on.close()
    }
    on.close={on.close()}
  >
    <PoseFields pose={edit @draft} earlier={earlier} is_in_series={is_in_series}/>
  </FormDialog>
}

pub view RestDialog(class_id: Text, rest: Rest, on.close) {
  var draft = Draft.of(rest)

  <FormDialog
    title="Edit the final rest"
    edits={edit @draft}
    key={class_id}
    on.submit={
      await Server.poses.update_rest(class_id, form)
      on.close()
    }
    on.close={on.close()}
  >
    <Field label="Name" value={edit @draft.name} required autocomplete="off"/>
    <RangeFields time={edit @draft.time} is_per_side={false}/>
    <div><label>"Cue" <textarea rows="2" value={edit @draft.cue}></textarea></label></div>
  </FormDialog>
}

view PoseFields(edit pose: Draft<Pose>, earlier: List<Slot>, is_in_series: Bool) {
  <div class="pair">
    <NameField pose={edit @pose}/>
    <div class="picture">
      <label>
        "Picture"
        <select value={edit @pose.figure}>
          for figure in Figure.all key figure {
            <option value={figure.name}>{figure.label}</option>
          }
        </select>
      </label>
      if @pose.figure.value() is some(figure) { <Drawing figure={figure}/> }
    </div>
  </div>
  <label>
    <input type="checkbox" checked={edit @pose.has_sides}/> "Done on the right, then the left"
  </label>
  <RangeFields
    time={edit @pose.time}
    is_per_side={is_in_series or @pose.has_sides.value() == true}
  />
  <fieldset>
    <legend>"Priority"</legend>
    <div class="choices">
      for priority in Priority.all key priority {
        <label>
          <input type="radio" value={priority.name} checked={edit @pose.priority}/> {priority.label}
        </label>
      }
    </div>
    <small class="muted">"Low goes first when time is short. Essential is never dropped."</small>
  </fieldset>
  <LengthChoiceField lengths={edit @pose.lengths}/>
  <PreparationField pose={edit @pose} earlier={earlier}/>
  <div><label>"Cue" <textarea rows="2" value={edit @pose.cue}></textarea></label></div>
}

// Picking a well-known pose fills in all but its priority, lengths and preparation, which depend on
// the class. It leaves a cue that the teacher wrote.
view NameField(edit pose: Draft<Pose>) {
  live typed = @pose.name.text()
  live matches = common_poses.matching(@typed)

  fn fill_in(common: CommonPose) {
    usual = common.pose()
    @pose.name.set(usual.name)
    @pose.figure.set(usual.figure)
    @pose.has_sides.set(usual.has_sides)
    @pose.time.set(usual.time)
    cue = @pose.cue.text()
    if cue.is_blank() or CommonPose.all.any(it => it.cue == cue) { @pose.cue.set(usual.cue) }
  }

  <div class="field">
    <label for="pose-name">"Name"</label>
    <combobox.Combobox
      id="pose-name"
      text={@typed}
      options={@matches}
      no_options=""
      form-part={edit @pose.name}
      autofocus
      on.input={editing.enter(edit @pose.name, value)}
      on.pick={fill_in(value)}
    >
      view row(common) {
        <span class="suggestion"><Drawing figure={common.figure}/>{common.title}</span>
      }
    </combobox.Combobox>
  </div>
}

view RangeFields(edit time: Draft<Range>, is_per_side: Bool) {
  live suffix = if is_per_side { ", each side" } else { "" }

  <div class="pair">
    <Field
      label="Shortest{@suffix}"
      value={edit @time.shortest}
      placeholder="0:45"
      required
      autocomplete="off"
    />
    <Field
      label="Longest{@suffix}"
      value={edit @time.longest}
      placeholder="2:00"
      required
      autocomplete="off"
    />
  </div>
}

view LengthChoiceField(edit lengths: Draft<LengthChoice>) {
  <fieldset>
    <legend>"Versions that it may be in"</legend>
    <div class="choices">
      for choice in LengthChoice.all key choice {
        <label>
          <input type="radio" value={choice.name} checked={edit @lengths}/> {choice.label}
        </label>
      }
    </div>
    <small class="muted">
      "It's left out of the others, with any pose that needs it. A length that would lose an essential pose has no version."
    </small>
  </fieldset>
}

view PreparationField(edit pose: Draft<Pose>, earlier: List<Slot>) {
  var search = ""
  live is_unpicked = not unicode.trim(@search).is_empty()

  // The same pose can come twice, so each is shown with its place.
  live options = List.filled_by(earlier.size, at => combobox.Option {
    value: earlier[at].id,
    label: "{at + 1}. {earlier[at].pose.name}",
  })

  live chosen = (@pose.prepared_by.value() else []).map(id => {
    @options.first_where(option => option.value == id)
      else combobox.Option { value: id, label: "A pose that's no longer earlier" }
  })

  // Someone else may move the pose to the top while this has typing, which mustn't go with it.
  if earlier.is_empty() and @search.is_empty() { return }

  <div class="field preparation">
    <label for="preparation">"Prepared by"</label>
    <combobox.MultiSelect
      id="preparation"
      chosen={@chosen}
      options={@options.filter(option => text_search.contains(option.label, @search))}
      form-part={edit @pose.prepared_by}
      form-problem={if @is_unpicked { "Pick a pose from the list, or clear what you typed." }}
      on.search={@search = value}
      on.change={@pose.prepared_by.set(value.map(option => option.value))}
    />
    <small class="muted">"No version has this pose without all of these."</small>
  </div>
}
