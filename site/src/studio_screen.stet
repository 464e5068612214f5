// The classes that a teacher is working on. A lead teacher sees everyone's.
import fields
import icons { Icon }
import extra/data_table
import widgets/relative_time { RelativeTime }
import ../../share/version { lengths_text }
import ../../src/account
import ../../src/classes { ListedClass }
import ../../src/samples
import ./class_status { StatusBadge, status_label }
import ./details_form { NewClassDialog }
import ./layout { Shell }

view StudioScreen() at "/studio" in Shell {
  live listed = await Server.classes.list()
  live me = await Server.account.me()
  live waiting = @listed.filter(class => @me.is_lead and class.status is :in_review).reversed()
  var is_adding = false

  <title>"Studio"</title>
  <header>
    <hgroup>
      <h1>"Studio"</h1>
      <p>"Plan the hour once, and the shorter versions follow from it."</p>
    </hgroup>
    <button class="primary" on.click={@is_adding = true}>
      <Icon name={icons.plus}/>"New class"
    </button>
  </header>
  if not @waiting.is_empty() { <ReviewQueue waiting={@waiting}/> }
  if @listed.is_empty() {
    <div class="empty">
      <h2>"No classes yet"</h2>
      <p>"Start one, and list its poses in the order that you teach them."</p>
      <button on.click={await Server.samples.load()}>"Add four sample classes"</button>
    </div>
  } else {
    <ClassTable listed={@listed}/>
  }
  if @is_adding { <NewClassDialog on.close={@is_adding = false}/> }
}

view ReviewQueue(waiting: List<ListedClass>) {
  <div class="card stack queue">
    <h2>"Waiting for your review"</h2>
    <ul class="list">
      for class in waiting {
        <li>
          <div>
            <b>{class.title}</b>
            <small>
              "{class.teacher}, sent " <RelativeTime at={class.changed_at} is_past={true}/>
            </small>
          </div>
          <a class="button" href="/studio/{class.id}/review" aria-label="Review {class.title}">
            "Review"
          </a>
        </li>
      }
    </ul>
  </div>
}

data Row { id: Text, title: Text, status: Text, on_offer: Text, teacher: Text, changed_at: Moment }

Row is fields.Fields

fn Row.new(class: ListedClass) -> Row {
  Row {
    id: class.id,
    title: class.title,
    status: status_label(class.status),
    on_offer: lengths_text(class.on_offer),
    teacher: class.teacher,
    changed_at: class.changed_at,
  }
}

view ClassTable(listed: List<ListedClass>) {
  live columns = [
    data_table.column("title", "Class", cell_class: "wrap"),
    data_table.column("status", "Status", filter: true),
    data_table.column("fits", "Fits", has_data: false),
    data_table.column("on_offer", "Members see"),
    data_table.column("teacher", "Teacher"),
    data_table.column("changed_at", "Changed"),
  ]
  live rows = listed.map(class => Row(class))
  live table = data_table.table(@rows, row => row.id, @columns)

  // Planning takes time, so it's only done for the rows on show, and nothing waits for it.
  live fits = Server.classes.fits(@table.page.map(row => row.id))

  <div class="stack">
    <div class="row">
      <data_table.Search table={@table}/><data_table.Filter table={@table} field="status"/>
    </div>
    <data_table.Table table={@table} label="Classes">
      view cell(row, field) {
        class = listed.first_where(it => it.id == row.id) else return
        match field {
          "title" => <a class="row-link" href="/studio/{row.id}">{row.title}</a>
          "status" => <StatusBadge status={class.status}/>
          "fits" => if @fits?.first_where(it => it.id == row.id) is some(fit) {
            {lengths_text(fit.lengths)}
          }
          "changed_at" => <RelativeTime at={row.changed_at} is_past={true}/>
          else => "{@table.cell_text(row, field)}"
        }
      }
    </data_table.Table>
    if @table.page_count > 1 { <data_table.Footer table={@table}/> }
  </div>
}
