import test_tabs { css }
import server/scenarios { TestClient, becomes_true }
import ../share/status { Side }
import ./account { joined, signed_in }
import ./main { play }
import ./samples { aster, border, moving, offered, requested }
import ./requests
import ./beds

with scenarios

fn has_unread(member: TestClient, side: Side) -> Bool {
  member.send(Server.request_lists.mine(side)).any(request => request.is_unread)
}

test "a thread has each message and move in order, and only its two people can read or add to it" {
  play(() => {
    (ann, gil, admin) = (joined("ann"), joined("gil"), signed_in("admin"))
    id = requested(ann, offered(gil, aster), aster)
    gil.send(Server.requests.accept(id, 1))
    gil.send(Server.messages.send(id, "I'm at 4 Mill Lane."))
    ann.send(moving(id, :accepted, :collected))
    ann.send(moving(id, :collected, :lost))

    entries = gil.send(Server.messages.thread(id)).entries
    expect entries.map(it => it.content)
      == [:moved(:accepted), :said("I'm at 4 Mill Lane."), :moved(:collected)]
    expect entries.map(it => it.author) == ["gil", "gil", "ann"]
    expect admin.send(Server.messages.thread(id)) fails e and e.kind is :not_found
    expect admin.send(Server.messages.send(id, "Hello")) fails e and e.kind is :not_found
  })
}

test "a message that arrives as an earlier one is being read stays unread" {
  play(() => {
    (ann, gil) = (joined("ann"), joined("gil"))
    id = requested(ann, offered(gil, aster), aster)
    for text in ["Saturday?", "Sorry, Sunday."] { gil.send(Server.messages.send(id, text)) }
    ann.send(Server.messages.mark_read(id, 1))
    expect has_unread(ann, :asker) and not has_unread(gil, :giver)
    ann.send(Server.messages.mark_read(id, 2))
    expect not has_unread(ann, :asker)
  })
}

test "two members arrange a handover, and each is shown when there's news" with test_tabs {
  play(() => {
    (ann, gil) = (joined("ann"), joined("gil"))
    _ = offered(gil, aster)
    asker = ann.open_tab("/beds/{ann.send(Server.beds.add(border))}")
    asker.click("Ask for Aster for Border")
    asker.type("A message, if you like", "Is it tall?")
    asker.click("Send request")
    expect asker.count(css(".nav-count")) == 0

    giver = gil.open_tab("/offers")
    expect giver.has_text(css("nav [href='/offers'] .nav-count"), "1")
    giver.click("News: Aster for ann")
    for label in ["Accept: Aster for ann", "Accept request"] { giver.click(label) }
    giver.type("Write to ann", "Very. Come on Sunday.")
    giver.click("Send")
    expect giver.count(css(".nav-count")) == 0 and not giver.received_text().contains("Border")

    expect becomes_true(15s, () => asker.count(css("nav [href='/requests'] .nav-count")) == 1)
    asker.visit("/requests")
    asker.click("News: Aster for Border")
    expect asker.texts(css(".entries p")) == [
      "You asked for 1, to fill 2 bare months.",
      "Is it tall?",
      "gil accepted the request.",
      "Very. Come on Sunday.",
    ]
    expect asker.texts(css(".mine p")) == ["Is it tall?"]
    expect becomes_true(5s, () => asker.count(css(".nav-count")) == 0)
  })
}

test "a giver isn't reminded of requests that they have no plants left for" {
  play(() => {
    (ann, gil) = (joined("ann"), joined("gil"))
    asters = offered(gil, aster)
    ids = List.filled_by(3, _ => requested(ann, asters, aster))
    expect gil.send(Server.request_lists.to_do()).as_giver == 3
    gil.send(Server.requests.accept(ids[0], 1))
    expect gil.send(Server.request_lists.to_do()).as_giver == 0
  })
}
