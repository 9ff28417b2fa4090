// One request, where its two people arrange the handover.
import locale
import ../../share/status { has_left_notice, Status }
import ../../src/messages { ShownEntry }
import ../../src/request_lists { ShownRequest }
import ./layout { Shell }
import ./month_bar { MonthBar }
import ./plant_parts { PlantTitle, Tolerances }
import ./request_parts { RequestButtons, StatusBadge, WouldNowFill, amount, benefit }

view ThreadScreen(id: Text) at "/threads/{id}" in Shell {
  live thread = await Server.messages.thread(id)
  live request = @thread.request
  live is_giver = @request.side == :giver
  live other = if @is_giver { @request.asker } else { @request.offer.giver }
  live heading = "{@request.offer.plant.name} {if @is_giver { "for" } else { "from" }} {@other}"

  task mark_read {
    run while @request.is_unread
    restart on @thread.entries.size

    await Server.messages.mark_read(id, @thread.entries.size)
  }

  <title>{@heading}</title>
  <div class="row"><h1>{@heading}</h1><StatusBadge status={@request.status}/></div>
  <div class="columns">
    <Summary request={@request}/>
    <div class="wide stack">
      <ol class="entries">
        <li class="move">
          <p>
            "{if @is_giver { @other } else { "You" }} asked for {@request.wanted}, {benefit(@request)}."
          </p>
          <small>{locale.date_time(@request.asked_at)}</small>
        </li>
        for i, entry in @thread.entries key i { <EntryRow entry={entry}/> }
      </ol>
      if @request.other_has_left { <p class="alert warning">{has_left_notice(@other)}</p> }
      <MessageForm id={id} other={@other}/>
    </div>
  </div>
}

view Summary(request: ShownRequest) {
  <div class="card stack summary">
    <PlantTitle plant={request.offer.plant} href="/plants/{request.offer.id}">
      {amount(request)}
      if request.bed is some(bed) { " for " <a href="/beds/{bed.id}">{bed.name}</a> }
      <WouldNowFill months={request.would_now_fill}/>
    </PlantTitle>
    <MonthBar plant={request.offer.plant}/>
    <Tolerances plant={request.offer.plant}/>
    if not request.moves.is_empty() {
      <div class="row"><RequestButtons request={request}/></div>
    }
  </div>
}

view EntryRow(entry: ShownEntry) {
  author = if entry.is_mine { "You" } else { entry.author }

  match entry.content {
    :said(text) => <li class="message" class.mine={entry.is_mine}>
      <p class="as-typed">{text}</p>
      <small>"{author} · {locale.date_time(entry.at)}"</small>
    </li>
    :moved(to) => <li class="move">
      <p>{describe_move(author, to)}</p>
      <small>{locale.date_time(entry.at)}</small>
    </li>
  }
}

fn describe_move(author: Str, to: Status) -> Text {
  match to {
    :closed => "The offer was withdrawn."
    :collected => "{author} marked it collected."
    else => "{author} {to.name} the request."
  }
}

view MessageForm(id: Text, other: Str) {
  <form
    on.submit={
      await Server.messages.send(id, form)
      form.reset()
    }
  >
    <label>
      "Write to {other}"
      <textarea
        name="text"
        rows="2"
        placeholder="When and where would suit you?"
        required
      ></textarea>
    </label>
    <div class="row">
      <small class="muted">"No other member can read this."</small>
      <button class="primary end">"Send"</button>
    </div>
  </form>
}
