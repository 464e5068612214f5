// The top of a class's screens in the studio.
import calls
import icons { Icon }
import router
import widgets/dialog
import widgets/menus
import ../../src/classes { OpenClass }
import ../../src/review
import ./class_status { StatusBadge }
import ./details_form { DetailsDialog }

pub type Section = poses | review

pub view ClassHeader(class: OpenClass, section: Section) {
  live stamp = class.reviewed.stamp

  <title>{class.details.title}</title>
  <header>
    <hgroup>
      <h1>{class.details.title}</h1>
      <p class="row">
        <StatusBadge status={class.status}/>
        <span>"{class.details.level.label} · {@stamp.teacher}"</span>
      </p>
    </hgroup>
    <div class="row">
      <ReviewButton class={class}/>
      <ClassMenu class={class}/>
    </div>
  </header>
  <nav class="sections" aria-label="This class">
    <a href="/studio/{@stamp.id}" aria-current={if section is :poses { "page" }}>
      "Poses"
    </a>
    <a href="/studio/{@stamp.id}/review" aria-current={if section is :review { "page" }}>
      "Review"
    </a>
  </nav>
}

view ReviewButton(class: OpenClass) {
  live decision = calls.deciding_on(class.reviewed.stamp)

  if class.status is :in_review {
    <button on.click={await Server.review.take_back(@decision.seen)}>"Take back"</button>
  } else {
    <button
      class.primary={class.status is not :released}
      on.click={await Server.review.submit(@decision.seen)}
    >
      <Icon name={icons.send}/>"Send for review"
    </button>
  }
}

view ClassMenu(class: OpenClass) {
  live stamp = class.reviewed.stamp
  live decision = calls.deciding_on(@stamp)
  var is_describing = false

  fn duplicate() {
    id = await Server.classes.duplicate(@stamp.id)
    router.push("/studio/{id}")
  }

  fn delete() {
    question = "Delete {class.details.title}?"
    if await dialog.confirm(
      question,
      detail: "Its poses go with it, for good.",
      accept: "Delete it",
      is_destructive: true,
    ) {
      await Server.classes.delete(@decision.seen)
      router.replace("/studio")
    }
  }

  <menus.Menu class="icon" aria-label="More for this class">
    view label() { <Icon name={icons.ellipsis}/> }
    <menus.MenuItem on.click={@is_describing = true}>"Name and description"</menus.MenuItem>
    <menus.MenuItem on.click={await duplicate()}>"Make a copy"</menus.MenuItem>
    <menus.MenuItem on.click={await delete()}>"Delete"</menus.MenuItem>
  </menus.Menu>
  if @is_describing {
    <DetailsDialog id={@stamp.id} details={class.details} on.close={@is_describing = false}/>
  }
}
