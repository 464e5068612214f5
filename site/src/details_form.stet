// The dialogs in which a teacher names and describes a class.
import editing { Draft }
import router
import widgets/dialog
import ../../share/details { Details, Level }
import ../../src/classes
import ./layout { Field }

pub view NewClassDialog(on.close) {
  var draft = Draft<Details>.blank()

  <dialog.AlertDialog aria-label="New class" on.close={on.close()}>
    <form
      edits={edit @draft}
      key={1}
      on.submit={
        id = await Server.classes.create(form)
        form.reset()
        router.push("/studio/{id}")
      }
    >
      <h2>"New class"</h2>
      <DetailsFields details={edit @draft}/>
      <footer>
        <button type="button" on.click={on.close()}>"Cancel"</button>
        <button class="primary">"Create"</button>
      </footer>
    </form>
  </dialog.AlertDialog>
}

pub view DetailsDialog(id: Text, details: Details, on.close) {
  var draft = Draft.of(details)

  <dialog.AlertDialog aria-label="Name and description" on.close={on.close()}>
    <form
      edits={edit @draft}
      key={id}
      on.submit={
        await Server.classes.describe(id, form)
        on.close()
      }
    >
      <h2>"Name and description"</h2>
      <DetailsFields details={edit @draft}/>
      <footer>
        <button type="button" on.click={on.close()}>"Cancel"</button>
        <button class="primary">"Save"</button>
      </footer>
    </form>
  </dialog.AlertDialog>
}

view DetailsFields(edit details: Draft<Details>) {
  <Field label="Name" value={edit @details.title} required autofocus autocomplete="off"/>
  <label>
    "Level"
    <select value={edit @details.level}>
      for level in Level.all key level { <option value={level.name}>{level.label}</option> }
    </select>
  </label>
  <div>
    <label>
      "What members can expect" <textarea rows="3" value={edit @details.summary}></textarea>
    </label>
  </div>
}
