// A bed's wanted notice, and the form that posts or changes it.
import editing { Draft }
import icons { Icon }
import widgets/dialog
import ../../share/months { Month }
import ../../share/wants { WantedMonths, Wish }
import ../../src/beds { BedWithOffers }
import ../../src/wanted
import ./choices { Choice, Choices }
import ./notice_parts { NoticeMonths, TakeDownButton }

pub view BedNotice(found: BedWithOffers) {
  var is_writing = false

  if found.notice is some(notice) {
    <div class="year-columns bed-notice">
      <div>
        <h3>"Your wanted notice"</h3>
        if not notice.note.is_blank() { <p class="as-typed muted">{notice.note}</p> }
      </div>
      <NoticeMonths notice={notice}/>
      <div class="row">
        <button class="small" aria-label="Change your notice" on.click={@is_writing = true}>
          "Change"
        </button>
        <TakeDownButton notice={notice}/>
      </div>
    </div>
  } else if not found.own.bare.is_empty() {
    <div class="row">
      <button on.click={@is_writing = true}>
        <Icon name={icons.megaphone}/>"Post a wanted notice"
      </button>
      <span class="muted">"Tell the club which months this bed still needs."</span>
    </div>
  }
  if @is_writing {
    <NoticeDialog found={found} on.close={@is_writing = false}/>
  }
}

fn unfilled_months(found: BedWithOffers) -> List<Month> {
  found.own.bare.filter(month => not found.ranked.any(row => row.fills.has(month)))
}

view NoticeDialog(found: BedWithOffers, on.close) {
  // These stay as they were when it opened, so that nothing is ticked behind the poster's back.
  var notice_id = found.notice?.id
  var first_months = found.notice?.want.months else unfilled_months(found)
  var first_note = found.notice?.note else ""

  var draft = Draft<Wish>.blank().preset((edit wish) => {
    if WantedMonths.of(@first_months) is some(months) { wish.months.set(months) }
    wish.note.set(@first_note)
  })

  live title = if @notice_id is none { "Post a wanted notice" } else { "Change your notice" }
  live bed = found.own.bed

  <dialog.Dialog class="roomy" aria-label="Wanted notice" on.close={on.close()}>
    <form
      edits={edit @draft}
      key={found.own.id}
      on.submit={
        if @notice_id is some(id) {
          await Server.wanted.change(id, form)
        } else {
          _ = await Server.wanted.post(found.own.id, form)
        }

        form.reset()
        on.close()
      }
    >
      <h2>{@title}</h2>
      <Choices legend="Which bare months do you want plants for?" class="months">
        for month in Month.all {
          <Choice
            type="checkbox"
            aria-label={month.title}
            value={month}
            checked={edit @draft.months}
          >
            {month.short}
            if found.own.bare.has(month) { <small>"bare"</small> }
          </Choice>
        }
      </Choices>
      <label>
        "A note, if you like"
        <textarea rows="2" placeholder="When you can collect…" value={edit @draft.note}></textarea>
      </label>
      <p class="alert">
        "Every member will see your name, this bed's light and soil "
        "({@bed.light.title} · {@bed.soil.title}), the months that you tick and your note. "
        "They won't see the bed's name, its other months or its plants."
      </p>
      <footer>
        <button type="button" on.click={on.close()}>"Cancel"</button>
        <button class="primary">
          if @notice_id is none { "Post it" } else { "Save" }
        </button>
      </footer>
    </form>
  </dialog.Dialog>
}
