// What becomes of a member's requests while they're disabled.
import tasks
import test_tabs { css }
import server/scenarios { becomes_true, checkpoint, kill, start, wait }
import ./account { joined, signed_in }
import ./beds { drawn_bare }
import ./main { play }
import ./messages
import ./notices { subjects }
import ./people { invited }
import ./requests
import ./samples { asking, aster, border, offered, requested }

with scenarios, test_tabs

const notice = "bo is no longer a member."

test "a giver can't accept a disabled member's request until they're enabled" {
  play(() => {
    (gil, (bo, bo_id), admin) = (joined("gil"), invited("bo"), signed_in("admin"))
    asters = offered(gil, aster)
    id = requested(bo, asters, aster)
    tab = gil.open_tab("/offers")
    expect tab.has_text(css(".nav-count"), "1") and not tab.is_visible(notice)

    admin.send(Server.people.set_disabled(bo_id, true))
    expect gil.send(Server.requests.accept(id, 1)) fails e and e.message == notice
    kill()
    start([])
    for address in ["/offers", "/threads/{id}"] {
      tab.visit(address)
      expect tab.is_visible(notice) and tab.count(css(".nav-count")) == 0
      expect tab.is_visible("Decline: Aster for bo") and not tab.is_visible("Accept: Aster for bo")
    }

    tab.visit("/offers")
    expect tab.is_visible("1 of 1 left")
    admin.send(Server.people.set_disabled(bo_id, false))
    expect becomes_true(15s, () => not tab.is_visible(notice))
    expect tab.has_text(css(".nav-count"), "1")
    for label in ["Accept: Aster for bo", "Accept request"] { tab.click(label) }
    expect tab.is_visible("0 of 1 left")
  })
}

test "declining a disabled member's request says that they won't be told" {
  play(() => {
    (gil, (bo, bo_id), admin) = (joined("gil"), invited("bo"), signed_in("admin"))
    _ = requested(bo, offered(gil, aster), aster)
    for (is_disabled, warning) in [
      (true, Text("bo is no longer a member, and won't be told.")),
      (false, "They'll be told, and may ask again."),
    ] {
      admin.send(Server.people.set_disabled(bo_id, is_disabled))
      tab = gil.open_tab("/offers")
      tab.click("Decline: Aster for bo")
      expect tab.texts(css("dialog p")) == [warning]
    }
  })
}

test "on any screen, what a question says of telling the other person is what then happens" {
  (is_disabled, is_in_thread, is_accepted) =
    (each(false, true), each(false, true), each(false, true))
  if is_accepted and not is_in_thread { return }  // My offers has no buttons for those.
  play(() => {
    (gil, (bo, bo_id)) = (joined("gil"), invited("bo"))
    id = requested(bo, offered(gil, aster), aster)
    if is_accepted { gil.send(Server.requests.accept(id, 1)) }
    wait(20s)
    signed_in("admin").send(Server.people.set_disabled(bo_id, is_disabled))
    (tab, since) =
      (gil.open_tab(if is_in_thread { "/threads/{id}" } else { "/offers" }), checkpoint())
    tab.click("{if is_accepted { "Cancel request" } else { "Decline" }}: Aster for bo")
    question = tab.texts(css("dialog"))[0]
    tab.click("Yes")
    was_told = not subjects(since, "bo").is_empty()
    expect was_told != is_disabled
    expect not question.contains(if was_told { "won't be told" } else { "'ll be told" })
  })
}

test "an Accept that arrives after its asker is disabled is refused" {
  play(() => {
    (gil, (bo, bo_id), admin) = (joined("gil"), invited("bo"), signed_in("admin"))
    _ = requested(bo, offered(gil, aster), aster)
    tab = gil.open_tab("/offers")
    tab.set_network(:late_request(2s))
    for label in ["Accept: Aster for bo", "Accept request"] { tab.click(label) }
    admin.send(Server.people.set_disabled(bo_id, true))
    wait(10s)
    expect tab.is_visible(notice) and tab.is_visible("1 of 1 left")
  })
}

test "a disabled giver's plant stays on the strip, and its asker is told and keeps their moves" {
  (move, bare) = each(
    ("Mark collected", "Jan Feb Mar Apr Nov Dec"),
    ("Cancel request", "Jan Feb Mar Apr Sep Oct Nov Dec"),
  )

  play(() => {
    (ann, (bo, bo_id)) = (joined("ann"), invited("bo"))
    bed_id = ann.send(Server.beds.add(border))
    id = ann.send(asking(bed_id, offered(bo, aster), aster))
    bo.send(Server.requests.accept(id, 1))
    signed_in("admin").send(Server.people.set_disabled(bo_id, true))
    tab = ann.open_tab("/beds/{bed_id}")
    expect drawn_bare(tab) == "Jan Feb Mar Apr Nov Dec"

    addresses: List<Text> = ["/requests", "/threads/{id}", "/beds/{bed_id}"]
    for address in addresses {
      tab.visit(address)
      expect tab.is_visible(notice)
    }

    tab.visit("/requests")
    for label in ["{move}: Aster for Border", "Yes"] { tab.click(label) }
    for address in addresses {
      tab.visit(address)
      expect not tab.is_visible(notice)
    }

    expect drawn_bare(tab) == bare
  })
}

test "a giver is told that someone they've promised a plant has left, and can take it back" {
  play(() => {
    (gil, (bo, bo_id)) = (joined("gil"), invited("bo"))
    id = requested(bo, offered(gil, aster), aster)
    gil.send(Server.requests.accept(id, 1))
    signed_in("admin").send(Server.people.set_disabled(bo_id, true))
    tab = gil.open_tab("/offers")
    expect tab.has_text(css(".answered"), notice)
    tab.click("Messages: Aster for bo")
    expect tab.is_visible(notice)
    for label in ["Cancel request: Aster for bo", "Yes", "My offers"] { tab.click(label) }
    expect tab.is_visible("1 of 1 left") and not tab.is_visible(notice)
  })
}

test "of an acceptance and the disabling of its asker that arrive together, the first decides" {
  play(() => {
    (gil, (bo, bo_id), admin) = (joined("gil"), invited("bo"), signed_in("admin"))
    id = requested(bo, offered(gil, aster), aster)
    racing = [
      gil.new_call(Server.requests.accept(id, 1)),
      admin.new_call(Server.people.set_disabled(bo_id, true)),
    ]

    simulate(only: [], () => {
      statuses = tasks.map_index(2, i => racing[i].send().status())
      shown = gil.send(Server.messages.thread(id)).request
      expect (statuses == [200, 200] and shown.status == :accepted)
        or (statuses == [400, 200] and shown.status == :waiting)
      expect shown.other_has_left
    })
  })
}
