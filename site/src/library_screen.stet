// The released classes, from which a member picks one for the time that they have.
import text_search
import ../../share/details { Level }
import ../../share/figure { Figure }
import ../../share/hold { clock }
import ../../share/version { Length }
import ../../src/library { Offer }
import ./drawing { Drawing }
import ./layout { Shell }
import ./length_picker { LengthPicker }

view LibraryScreen(
  edit length: Length = :short,
  edit level: Level? = none,
  edit search: Text = "",
) at "/" in Shell {
  live offers = await Server.library.list(@length)
  live shown = @offers.filter(offer => matches(offer, @level, @search))

  <title>"Classes"</title>
  <hgroup>
    <h1>"How long do you have?"</h1>
    <p>"Every length prepares you for what comes, treats both sides alike and ends in rest."</p>
  </hgroup>
  <div class="choices">
    <LengthPicker offered={Length.all} length={edit @length}/>
    <div class="filters">
      <input type="search" aria-label="Search" placeholder="Class or teacher" value={edit @search}/>
      <select aria-label="Level" value={edit @level}>
        <option value="">"Any level"</option>
        for choice in Level.all key choice { <option value={choice.name}>{choice.label}</option> }
      </select>
    </div>
  </div>
  if @offers.is_empty() {
    <p class="empty">"No {@length.minutes}-minute classes have been released yet."</p>
  } else if @shown.is_empty() {
    <p class="empty">"No {@length.minutes}-minute class matches. Try another search or level."</p>
  }
  <ul class="offers">
    for offer in @shown { <OfferCard offer={offer} length={@length}/> }
  </ul>
}

fn matches(offer: Offer, level: Level?, search: Str) -> Bool {
  details = offer.details
  (level is none or level == details.level)
    and text_search.contains("{details.title} {details.summary} {offer.teacher}", search)
}

view OfferCard(offer: Offer, length: Length) {
  <li class="card offer">
    <div class="frieze level-{offer.details.level.name}">
      for at, figure in highlights(offer.figures) key at { <Drawing figure={figure}/> }
    </div>
    <div class="words">
      <h2><a href="/classes/{offer.id}?length={length.name}">{offer.details.title}</a></h2>
      <p class="muted">"{offer.details.level.label} · with {offer.teacher}"</p>
      <p class="summary">{offer.details.summary}</p>
      <p class="facts">
        "{length.minutes} min · {offer.figures.size.with_noun("pose", "poses")} · {clock(offer.rest_seconds)} rest"
      </p>
    </div>
  </li>
}

// Up to four pictures, spread evenly through the class.
fn highlights(figures: [Figure]) -> List<Figure> {
  count = min(figures.size, 4)
  List.filled_by(count, i => figures[(2 * i + 1) * figures.size / (2 * count)])
}

expect highlights([]).is_empty()
expect highlights([:tree, :boat]) == [:tree, :boat]

expect highlights([:seated, :tree, :fold, :boat, :crow, :wheel, :child, :lying])
  == [:tree, :boat, :wheel, :lying]
