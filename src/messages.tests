import server/scenarios { TestClient }
import ../share/status { Side }
import ./account { joined, signed_in }
import ./main { play }
import ./samples { aster, moving, offered, requested }
import ./requests

with scenarios

fn has_unread(member: TestClient, side: Side) -> Bool {
  member.send(Server.request_lists.mine(side)).any(request => request.is_unread)
}

test "a thread has each message and move in order, and only its two people can read or add to it" {
  play(() => {
    (ann, gil, admin) = (joined("ann"), joined("gil"), signed_in("admin"))
    id = requested(ann, offered(gil, aster), aster)
    gil.send(Server.requests.accept(id, 1))
    gil.send(Server.messages.send(id, "I'm at 4 Mill Lane."))
    ann.send(moving(id, :accepted, :collected))
    ann.send(moving(id, :collected, :lost))

    entries = gil.send(Server.messages.thread(id)).entries
    expect entries.map(it => it.content)
      == [:moved(:accepted), :said("I'm at 4 Mill Lane."), :moved(:collected)]
    expect entries.map(it => it.author) == ["gil", "gil", "ann"]
    expect admin.send(Server.messages.thread(id)) fails e and e.kind is :not_found
    expect admin.send(Server.messages.send(id, "Hello")) fails e and e.kind is :not_found
  })
}

test "a message that arrives as an earlier one is being read stays unread" {
  play(() => {
    (ann, gil) = (joined("ann"), joined("gil"))
    id = requested(ann, offered(gil, aster), aster)
    for text in ["Saturday?", "Sorry, Sunday."] { gil.send(Server.messages.send(id, text)) }
    ann.send(Server.messages.mark_read(id, 1))
    expect has_unread(ann, :asker) and not has_unread(gil, :giver)
    ann.send(Server.messages.mark_read(id, 2))
    expect not has_unread(ann, :asker)
  })
}
