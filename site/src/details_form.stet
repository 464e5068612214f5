// The dialogs in which a teacher names and describes a class.
import editing { Draft }
import router
import ../../share/details { Details, Level }
import ../../src/classes
import ./form_dialog { FormDialog }
import ./layout { Field }

pub view NewClassDialog(on.close) {
  var draft = Draft<Details>.blank()

  <FormDialog
    title="New class"
    accept="Create"
    edits={edit @draft}
    key={1}
    on.submit={
      id = await Server.classes.create(form)
      form.reset()
      router.push("/studio/{id}")
    }
    on.close={on.close()}
  >
    <DetailsFields details={edit @draft}/>
  </FormDialog>
}

pub view DetailsDialog(id: Text, details: Details, on.close) {
  var draft = Draft.of(details)

  <FormDialog
    title="Name and description"
    edits={edit @draft}
    key={id}
    on.submit={
      await Server.classes.describe(id, form)
      on.close()
    }
    on.close={on.close()}
  >
    <DetailsFields details={edit @draft}/>
  </FormDialog>
}

view DetailsFields(edit details: Draft<Details>) {
  <Field label="Name" value={edit @details.title} required autofocus autocomplete="off"/>
  <label>
    "Level"
    <select value={edit @details.level}>
      for level in Level.all key level { <option value={level.name}>{level.label}</option> }
    </select>
  </label>
  <div>
    <label>
      "What members can expect" <textarea rows="3" value={edit @details.summary}></textarea>
    </label>
  </div>
}
