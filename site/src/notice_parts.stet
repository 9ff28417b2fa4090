// The parts of a wanted notice that both its bed's screen and the board show.
import calls
import widgets/dialog
import ../../share/months
import ../../src/wanted { ShownNotice }
import ./month_bar { SeasonBar }

pub view NoticeMonths(notice: ShownNotice) {
  <SeasonBar label="Wanted for" season={notice.want.months} color={:orange}/>
}

pub view TakeDownButton(notice: ShownNotice) {
  live decision = calls.deciding_on(notice.note)
  live whose = if notice.is_own { "your" } else { "{notice.poster}'s" }

  <button
    class="ghost small"
    aria-label="Take down {@whose} notice for {months.describe(notice.want.months)}"
    on.click={
      if await dialog.confirm(
        "Take down {@whose} notice?",
        accept: "Take it down",
        is_destructive: true,
      ) {
        await Server.wanted.take_down(notice.id, @decision.seen)
      }
    }
  >
    "Take down"
  </button>
}
