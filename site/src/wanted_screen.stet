// The board, which has every member's wanted notices.
import icons { Icon }
import ../../share/wants { Want, months_met }
import ../../src/offers { Listing }
import ../../src/wanted { ShownNotice }
import ./flowers { FlowerIcon }
import ./layout { Shell }
import ./notice_parts { NoticeMonths, TakeDownButton }
import ./plant_guide

const notices_at_a_time = 50
const matches_at_first = 5  // A member may have 500 for each notice.

view WantedScreen() at "/wanted" in Shell {
  live board = await Server.wanted.board()
  var limit = notices_at_a_time

  <title>"Wanted"</title>
  <hgroup>
    <h1>"Wanted"</h1>
    <p>"The months that members still need flowers for. To post yours, open one of your beds."</p>
  </hgroup>
  if @board.notices.is_empty() {
    <div class="empty">
      <Icon name={icons.megaphone}/>
      <h2>"Nothing is wanted just now"</h2>
      <a href="/">"Go to your beds"</a>
    </div>
  }
  <ul class="cards">
    for notice in @board.notices[..min(@limit, @board.notices.size)] {
      <NoticeCard notice={notice} own_offers={@board.own_offers}/>
    }
  </ul>
  if @board.notices.size > @limit {
    <button on.click={@limit += notices_at_a_time}>"Show more"</button>
  }
}

view NoticeCard(notice: ShownNotice, own_offers: [Listing]) {
  <li class="card stack notice">
    <div class="row-end">
      <hgroup>
        <h2>{notice.poster}</h2>
        <p>"{notice.want.light.title} · {notice.want.soil.title}"</p>
      </hgroup>
      if notice.may_take_down { <TakeDownButton notice={notice}/> }
    </div>
    <NoticeMonths notice={notice}/>
    if not notice.note.is_blank() { <p class="as-typed">{notice.note}</p> }
    if not notice.is_own { <OwnMatches want={notice.want} offers={own_offers}/> }
    <FromGuide want={notice.want}/>
  </li>
}

view OwnMatches(want: Want, offers: [Listing]) {
  live matching = offers
    .map(offer => (offer.id, offer.plant.name, months_met(offer.plant, want).size))
    .filter(((_, _, count)) => count > 0)
    .sorted_by(((_, _, count)) => -count)

  var is_showing_all = false
  live shown = if @is_showing_all { @matching.size } else { min(matches_at_first, @matching.size) }

  if @matching.is_empty() { return }
  <ul class="own-matches">
    for (id, name, count) in @matching[..@shown] key id {
      <li>
        "Your "
        <a href="/plants/{id}">{name}</a>
        " matches for {count.with_noun("month", "months")}"
      </li>
    }
    if @shown < @matching.size {
      <li>
        <button class="link" on.click={@is_showing_all = true}>"Show all {@matching.size}"</button>
      </li>
    }
  </ul>
}

view FromGuide(want: Want) {
  live plants = plant_guide.best_for(want)

  if @plants.is_empty() { return }
  <div class="from-guide">
    <small class="muted">"Can you spare one of these?"</small>
    for plant in @plants key plant.name {
      <a class="button small" href="/offers/new?plant={plant.name}" aria-label="Offer {plant.name}">
        <FlowerIcon color={plant.color} shape={plant.shape}/>{plant.name}
      </a>
    }
  </div>
}
