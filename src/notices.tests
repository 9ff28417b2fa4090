import calls { Seen }
import test_tabs
import server/scenarios {
  Checkpoint, PeerResponse, checkpoint, kill, last_as_reply, move_clock, set_peer, start, wait,
}
import ../share/garden { Plant }
import ./account { joined, signed_in }
import ./main { play }
import ./samples { aster, border, moving, offered, requested, requested_over_days }
import ./beds
import ./messages
import ./offers
import ./request_lists
import ./requests

with scenarios

// Gives the mail time to arrive, and returns its subjects.
pub fn subjects(since: Checkpoint, name: Str) -> List<Text> {
  wait(20s)
  since.outgoing_calls("MAIL {name}@example.com")
    .map(call => Text(last_as_reply([call]).header("subject")))
}

pub fn give_up_on_all() {
  Notices {}.run_calls(database, :exact, _ => { fail jobs.give_up(error.other("refused")) })
}

test "each person is mailed the other's news, but not what they wrote, or that a plant was lost" {
  play(() => {
    (ann, gil, since) = (joined("ann"), joined("gil"), checkpoint())
    id = requested(ann, offered(gil, aster), aster)
    for text in ["I'm at Mill Lane.", "Number 4."] { gil.send(Server.messages.send(id, text)) }
    expect subjects(since, "ann") == ["gil wrote to you about Aster"]
    expect last_as_reply(since.outgoing_calls("MAIL")).contains("https://app.example/threads/{id}")

    gil.send(Server.requests.accept(id, 1))
    ann.send(moving(id, :accepted, :collected))
    ann.send(moving(id, :collected, :lost))
    expect subjects(since, "ann")[1..] == ["gil accepted the request for Aster"]
    expect subjects(since, "gil") == ["ann asked for your Aster", "ann collected your Aster"]
    expect since.places_reached("Mill Lane").is_empty()
  })
}

test "a request that's declined, canceled or closed is mailed to whoever didn't end it" {
  play(() => {
    (ann, gil) = (joined("ann"), joined("gil"))
    (asters, since) = (offered(gil, aster), checkpoint())
    ids = List.filled_by(3, _ => requested(ann, asters, aster))
    gil.send(moving(ids[0], :waiting, :declined))
    ann.send(moving(ids[1], :waiting, :canceled))
    gil.send(Server.offers.withdraw(asters, Seen.of(aster)))
    expect subjects(since, "ann")
      == ["gil declined the request for Aster", "Aster is no longer on offer"]
    expect subjects(since, "gil")[3..] == ["ann canceled the request for Aster"]
  })
}

test "mail outlasts an outage and a restart, and a plant's name can't add a recipient" {
  play(() => {
    (ann, gil) = (joined("ann"), joined("gil"))
    plant = Plant { ..aster, name: "Aster\r\nBcc: mal@example.com" }
    set_peer("smtp", :down)
    _ = requested(ann, offered(gil, plant), plant)
    kill()
    set_peer("smtp", :ok)
    since = checkpoint()
    start([])
    expect subjects(since, "gil").size == 1 and since.outgoing_calls("MAIL").size == 1
  })
}

test "a member can turn the mail off" with test_tabs {
  play(() => {
    (ann, gil, since) = (joined("ann"), joined("gil"), checkpoint())
    gil.open_tab("/account")
      .click("Email me when there's news of a request, or a plant for my wanted notice")
    gil.send(Server.requests.accept(requested(ann, offered(gil, aster), aster), 1))
    expect subjects(since, "ann").size == 1 and subjects(since, "gil").is_empty()
  })
}

test "a giver who accepts from their list is mailed the next message, and another once they've looked"
    with test_tabs {
  play(() => {
    (ann, gil, since) = (joined("ann"), joined("gil"), checkpoint())
    (bed_id, asters) = (ann.send(Server.beds.add(border)), offered(gil, aster))
    id = ann.send(Server.requests.ask(bed_id, asters, Seen.of(aster), 1, "Is it tall?"))
    expect subjects(since, "gil") == ["ann asked for your Aster"]
    tab = gil.open_tab("/offers")
    for label in ["Accept: Aster for ann", "Accept request"] { tab.click(label) }
    expect subjects(since, "ann") == ["gil accepted the request for Aster"]

    for text in ["I'll come on Saturday", "At ten"] {
      ann.send(Server.messages.send(id, text))
      expect subjects(since, "gil")[1..] == ["ann wrote to you about Aster"]
    }

    tab.click("News: Aster for ann")
    tab.click("My offers")
    ann.send(Server.messages.send(id, "Or eleven"))
    expect subjects(since, "gil")[1..] == List.filled(2, "ann wrote to you about Aster")
  })
}

test "a message that follows an acceptance has a mail of its own, without its text" {
  play(() => {
    (ann, gil, since) = (joined("ann"), joined("gil"), checkpoint())
    id = requested(ann, offered(gil, aster), aster)
    gil.send(Server.requests.accept(id, 1))
    gil.send(Server.messages.send(id, "I'm at 4 Mill Lane."))
    expect subjects(since, "ann").sorted()
      == ["gil accepted the request for Aster", "gil wrote to you about Aster"]
    expect since.places_reached("Mill Lane").is_empty()
  })
}

test "a mail that was waiting when its reader turned mail off isn't sent, and doesn't hold up the next" {
  play(() => {
    (ann, gil) = (joined("ann"), joined("gil"))
    (id, since) = (requested(ann, offered(gil, aster), aster), checkpoint())
    set_peer("smtp", :down)
    gil.send(Server.messages.send(id, "Saturday?"))
    ann.send(Server.notices.set_wanted(false))
    set_peer("smtp", :ok)
    expect subjects(since, "ann").is_empty()
    ann.send(Server.notices.set_wanted(true))
    gil.send(Server.messages.send(id, "Or Sunday?"))
    expect subjects(since, "ann") == ["gil wrote to you about Aster"]
  })
}

test "a mail that was given up on isn't sent later, and doesn't hold back the next" {
  (relay, lasting) = each<(PeerResponse, Duration)>((:status(550), 1m), (:down, 96h))
  play(() => {
    (ann, gil) = (joined("ann"), joined("gil"))
    id = requested(ann, offered(gil, aster), aster)
    wait(20s)
    set_peer("smtp", relay)
    gil.send(Server.messages.send(id, "Saturday?"))
    wait(lasting)
    set_peer("smtp", :ok)
    since = checkpoint()
    wait(12h)
    expect subjects(since, "ann").is_empty()
    for text in ["Or Sunday?", "Or Monday?"] {
      gil.send(Server.messages.send(id, text))
      expect subjects(since, "ann") == ["gil wrote to you about Aster"]
    }
  })
}

test "two messages during a short outage send one mail" {
  play(() => {
    (ann, gil) = (joined("ann"), joined("gil"))
    (id, since) = (requested(ann, offered(gil, aster), aster), checkpoint())
    set_peer("smtp", :down)
    for text in ["Saturday?", "Or Sunday?"] {
      gil.send(Server.messages.send(id, text))
      wait(30m)
    }

    set_peer("smtp", :ok)
    wait(1h)
    expect subjects(since, "ann") == ["gil wrote to you about Aster"]
  })
}

test "a screen counts as opening a request if it showed the message that was mailed" {
  (entries_shown, mails) = each((1, 1), (2, 2))
  play(() => {
    (ann, gil, since) = (joined("ann"), joined("gil"), checkpoint())
    id = requested(ann, offered(gil, aster), aster)
    gil.send(Server.requests.accept(id, 1))
    for text in ["Saturday?", "Sorry, Sunday."] { gil.send(Server.messages.send(id, text)) }
    ann.send(Server.messages.mark_read(id, entries_shown))
    gil.send(Server.messages.send(id, "At ten."))
    expect subjects(since, "ann").count(it => it == "gil wrote to you about Aster") == mails
  })
}

test "one member sends another at most 20 mails in a day, and the rest are dropped" {
  play(() => {
    (ann, bo, gil, since) = (joined("ann"), joined("bo"), joined("gil"), checkpoint())
    asters = offered(gil, aster)
    for _ in 0..50 {
      ann.send(moving(requested(ann, asters, aster), :waiting, :canceled))
    }

    expect subjects(since, "gil").size == 20

    kill()
    start([])
    id = requested(ann, asters, aster)
    expect gil.send(Server.request_lists.mine(:giver)).last()?.id == id
    _ = requested(bo, asters, aster)
    expect subjects(since, "gil")[20..] == ["bo asked for your Aster"]
    gil.send(Server.requests.accept(id, 1))
    expect subjects(since, "ann") == ["gil accepted the request for Aster"]

    // This is half a minute before midnight, and then just after it.
    move_clock(Duration.from_ms(86_400_000 - checkpoint().at % 86_400_000) - 30s)
    ann.send(Server.messages.send(id, "I can't come after all."))
    expect subjects(since, "gil").size == 21
    wait(15s)
    ann.send(moving(id, :accepted, :canceled))
    expect subjects(since, "gil")[21..] == ["ann canceled the request for Aster"]
  })
}

test "the requests that a job closes count against whoever withdrew their offer" {
  set_time_limit(5m)
  is_by_staff = each(false, true)
  play(() => {
    (ann, gil, admin) = (joined("ann"), joined("gil"), signed_in("admin"))
    (asters, other_id) = (offered(gil, aster), requested(ann, offered(gil, aster), aster))
    _ = requested_over_days(ann, asters, aster, 501)
    wait(1m)
    since = checkpoint()
    (if is_by_staff { admin } else { gil }).send(Server.offers.withdraw(asters, Seen.of(aster)))
    expect subjects(since, "ann") == List.filled(20, "Aster is no longer on offer")
    expect subjects(since, "gil").size == if is_by_staff { 20 } else { 0 }

    gil.send(Server.requests.accept(other_id, 1))
    expect subjects(since, "ann").size == if is_by_staff { 21 } else { 20 }
  })
}
