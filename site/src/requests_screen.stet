// The plants that a member has asked for.
import icons { Icon }
import widgets/relative_time { RelativeTime }
import ../../src/request_lists { ShownRequest }
import ./layout { Shell }
import ./plant_parts { PlantTitle }
import ./request_parts { HasLeft, RequestButtons, StatusBadge, ThreadLink, WouldNowFill, amount }

view RequestsScreen() at "/requests" in Shell {
  live sent = await Server.request_lists.mine(:asker)
  live waiting = @sent.filter(it => it.status == :waiting).sorted_by(it => it.would_now_fill == 0)

  <title>"My requests"</title>
  <hgroup>
    <h1>"My requests"</h1>
    <p>"A plant's months join your bed's strip as soon as its giver accepts."</p>
  </hgroup>
  if @sent.is_empty() {
    <div class="empty">
      <Icon name={icons.hand_heart}/>
      <h2>"You haven't asked for anything yet"</h2>
      <a href="/">"See what would suit your beds"</a>
    </div>
  }
  <Group title="Ready to collect" requests={@sent.filter(it => it.status == :accepted)}/>
  <Group title="Waiting for an answer" requests={@waiting}/>
  <Group title="Settled" requests={@sent.filter(it => not it.status.is_open()).reversed()}/>
}

view Group(title: Str, requests: [ShownRequest]) {
  if requests.is_empty() { return }
  <section>
    <h2>{title}</h2>
    <ul class="list requests">
      for request in requests {
        <li>
          <PlantTitle plant={request.offer.plant} href="/threads/{request.id}">
            "{amount(request)} from {request.offer.giver}"
            if request.bed is some(bed) { " for " <a href="/beds/{bed.id}">{bed.name}</a> }
            " · "
            <RelativeTime at={request.asked_at} is_past={true}/>
            if request.other_has_left { <HasLeft name={request.offer.giver}/> }
            <WouldNowFill months={request.would_now_fill}/>
          </PlantTitle>
          <span class="row">
            if not request.status.is_open() { <StatusBadge status={request.status}/> }
            <RequestButtons request={request}/>
            <ThreadLink request={request}/>
          </span>
        </li>
      }
    </ul>
  </section>
}
