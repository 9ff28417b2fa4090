import calls { Edit, Seen }
import server/access_test { Customer }
import server/scenarios { TestClient, anonymous, served_routes }
import server/two_worlds
import ../share/garden { Bed, Plant }
import ../share/months { Month }
import ../share/status { Status }
import ../share/wants { Wish }
import ./account { joined, signed_in }
import ./main { play }
import ./people { invited }
import ./samples {
  asking, aster, back_door, border, hellebore, lenten_rose, mahonia, midwinter, moving, offered,
  posted, primrose, requested,
}
import ./beds
import ./requests
import ./messages
import ./wanted

// This fails if a user can see or change what's another's, or use what's only for staff. It finds
// each export by itself. The list has what members are meant to share.
test "each route keeps users apart" with scenarios {
  set_time_limit(5m)
  access_test.run(play, set_up_users, [
    :shared("/_calls/account/join"),
    :shared("/_calls/reset/*"),
    :shared_reply("/_calls/beds/one"),  // It has the offers that are ranked for the bed.
    :shared("/_calls/offers/available"),
    :shared("/_calls/offers/one"),
    :shared_input("/_calls/requests/ask", "offer_id"),
    :shared("/_calls/wanted/board"),
  ])
}

// A route that's `:shared` above is for every member, and still not for visitors.
test "a visitor can only join, sign in and reset a password" with scenarios {
  play(() => {
    open_to_visitors = served_routes()
      .filter(((_, path)) => path.starts_with("/_calls/"))
      .filter(((method, path)) => anonymous().call(method, path, "\{}").status() != 401)
      .map(((_, path)) => path)

    expect open_to_visitors.sorted() == [
      "/_calls/account/join",
      "/_calls/account/sign_in",
      "/_calls/live",  // This is Stet's, and only runs queries that the caller may run.
      "/_calls/reset/send_link",
      "/_calls/reset/set_password",
    ]
  })
}

// The access test lets a `:shared` route send anything. This one plays a scene twice, changing only
// a secret, and fails if any route then sends an outsider something different.
test "only staff can tell what a member's email address is" with scenarios {
  set_time_limit(5m)
  two_worlds.run(play, worlds => {
    (admin, (bo, _)) = (signed_in("admin"), invited("bo"))
    _ = worlds.secretly_either(
      owner: admin,
      outsiders: [bo, anonymous()],
      () => admin.post_call(Server.people.invite("Ann", "ann@example.com", :member)),
      () => admin.post_call(Server.people.invite("Ann", "amy@example.com", :member)),
    )
  })
}

// two_worlds can't make up these writes, so an outsider sends each for a bed of their own, and for
// the hidden one. Nor can it make up a mailed code, so each scene has someone who is `invited`.
fn try_hard_writes(outsider: TestClient, hidden_bed_id: Str, asters: Str) {
  outsider.send(Server.beds.delete(outsider.send(Server.beds.add(border)), Seen.of(border)))
  _ = outsider.post_call(Server.beds.delete(hidden_bed_id, Seen.of(border)))
  _ = outsider.post_call(asking(hidden_bed_id, asters, aster))
  _ = requested(outsider, asters, aster)
  (_, notice_id) = posted(outsider)
  for month in Month.all {
    _ = outsider.post_call(Server.wanted.post(hidden_bed_id, Wish { months: [month] }))
  }

  for id in [notice_id, Text(hidden_bed_id)] {
    _ = outsider.post_call(Server.wanted.change(id, Wish { months: [:october] }))
  }
}

test "nobody else can tell what a member's bed is like" with scenarios {
  set_time_limit(5m)
  two_worlds.run(play, worlds => {
    (ann, (gil, _)) = (joined("ann"), invited("gil"))
    asters = offered(ann, aster)
    added = worlds.secretly_either(
      owner: ann,
      outsiders: [gil, signed_in("admin"), anonymous()],
      () => ann.post_call(Server.beds.add(border)),
      () => ann.post_call(Server.beds.add(Bed { name: "Rockery", light: :shade, soil: :chalk })),
    )

    // The aster suits only the first of these beds.
    try_hard_writes(gil, added.text_at(""), asters)
  })
}

test "nobody else can tell that a member has asked for a plant, or what they wrote" with scenarios {
  set_time_limit(5m)
  two_worlds.run(play, worlds => {
    (ann, asters) = (joined("ann"), offered(invited("gil").0, aster))
    (bed_id, admin) = (ann.send(Server.beds.add(border)), signed_in("admin"))
    _ = worlds.secretly(
      owner: ann,
      outsiders: [admin, anonymous()],
      () => ann.post_call(Server.requests.ask(bed_id, asters, Seen.of(aster), 1, "Please")),
    )

    try_hard_writes(admin, bed_id, asters)
  })
}

test "a giver learns nothing of a bed but that their plant suits it, and what it would have filled"
    with scenarios {
  set_time_limit(5m)
  is_accepted = each(false, true)
  two_worlds.run(play, worlds => {
    (ann, (gil, _)) = (joined("ann"), invited("gil"))
    (asters, _) = (offered(gil, aster, 3), offered(gil, primrose))

    // The aster suits this as it does the border, and fills two other months. The primrose has a
    // different credit in each.
    verge = Bed {
      name: "Verge",
      light: :part_shade,
      soil: :loam,
      blooming: [:february, :august, :september, :october],
    }

    added = worlds.secretly_either(
      owner: ann,
      outsiders: [gil],
      () => ann.post_call(Server.beds.add(border)),
      () => ann.post_call(Server.beds.add(verge)),
    )

    id = ann.send(asking(added.text_at(""), asters, aster))
    if is_accepted { gil.send(Server.requests.accept(id, 1)) }
    try_hard_writes(gil, added.text_at(""), offered(ann, aster))
  })
}

test "a giver can't tell what else has been asked for a bed, or planted in it" with scenarios {
  set_time_limit(5m)
  two_worlds.run(play, worlds => {
    (ann, bo, (gil, _)) = (joined("ann"), joined("bo"), invited("gil"))
    (bed_id, other_bed_id) = (ann.send(Server.beds.add(border)), ann.send(Server.beds.add(border)))
    _ = ann.send(asking(bed_id, offered(gil, hellebore), hellebore))

    // The primrose takes most of the hellebore's credit, in whichever bed it goes to.
    primroses = offered(bo, primrose)
    asked = worlds.secretly_either(
      owner: ann,
      outsiders: [gil],
      () => ann.post_call(asking(bed_id, primroses, primrose)),
      () => ann.post_call(asking(other_bed_id, primroses, primrose)),
    )

    bo.send(Server.requests.accept(asked.text_at(""), 1))
    try_hard_writes(gil, bed_id, offered(ann, aster))
  })
}

test "a giver can't tell that a bed's months have changed since it asked for their plant"
    with scenarios {
  set_time_limit(5m)
  two_worlds.run(play, worlds => {
    (ann, (gil, _)) = (joined("ann"), invited("gil"))
    bed_id = ann.send(Server.beds.add(border))
    for plant in [aster, primrose] { _ = ann.send(asking(bed_id, offered(gil, plant), plant)) }

    // The aster would now fill nothing, and the primrose one month more.
    edited = Bed { ..border, blooming: aster.months }
    _ = worlds.secretly(
      owner: ann,
      outsiders: [gil],
      () => ann.post_call(Server.beds.update(bed_id, Edit.of(border, edited))),
    )

    try_hard_writes(gil, bed_id, offered(ann, aster))
  })
}

test "a giver can't tell that a request was canceled because its bed changed" with scenarios {
  set_time_limit(5m)
  two_worlds.run(play, worlds => {
    (ann, (gil, _)) = (joined("ann"), invited("gil"))
    bed_id = ann.send(Server.beds.add(border))
    id = ann.send(asking(bed_id, offered(gil, aster), aster))
    _ = worlds.secretly_either(
      owner: ann,
      outsiders: [gil],
      () => ann.post_call(Server.beds.update(bed_id, Edit.of(border, Bed {
        ..border,
        soil: :sand,
      }))),
      () => ann.post_call(moving(id, :waiting, :canceled)),
    )

    try_hard_writes(gil, bed_id, offered(ann, aster))
  })
}

test "a giver can't tell that a plant was lost" with scenarios {
  set_time_limit(5m)
  two_worlds.run(play, worlds => {
    (ann, (gil, _)) = (joined("ann"), invited("gil"))
    bed_id = ann.send(Server.beds.add(border))
    id = ann.send(asking(bed_id, offered(gil, aster, 3), aster))
    gil.send(Server.requests.accept(id, 1))
    ann.send(moving(id, :accepted, :collected))
    _ = worlds.secretly(
      owner: ann,
      outsiders: [gil],
      () => ann.post_call(moving(id, :collected, :lost)),
    )

    try_hard_writes(gil, bed_id, offered(ann, aster))
    _ = gil.post_call(Server.requests.accept(id, 1))
    for seen in [Status.collected, :lost] {
      for to in Status.all { _ = gil.post_call(moving(id, seen, to)) }
    }
  })
}

test "a notice tells nobody its bed's name, or anything of a month that wasn't chosen"
    with scenarios {
  set_time_limit(5m)
  is_edited_later = each(false, true)
  two_worlds.run(play, worlds => {
    (ann, (bo, _), admin) = (joined("ann"), invited("bo"), signed_in("admin"))
    secret = Bed { ..back_door, name: "Secret", blooming: back_door.blooming + [Month.february] }
    bed_id = ann.send(Server.beds.add(back_door))
    earlier_id = if is_edited_later {
      some(ann.send(Server.wanted.post(bed_id, midwinter)))
    } else {
      none
    }

    _ = worlds.secretly(
      owner: ann,
      outsiders: [bo, admin],
      () => ann.post_call(Server.beds.update(bed_id, Edit.of(back_door, secret))),
    )

    id = earlier_id else ann.send(Server.wanted.post(bed_id, midwinter))
    for plant in [lenten_rose, mahonia] { _ = offered(bo, plant) }
    for outsider in [bo, admin] {
      expect outsider.send(Server.wanted.board()).notices.last()?.id == id
      _ = outsider.post_call(Server.wanted.change(id, Wish { months: [:february] }))
      try_hard_writes(outsider, bed_id, offered(ann, aster))
    }
  })
}

// List what a lower role may use after `except`, so that a route that's added later is refused too.
const only_for_admins = """
  /_calls/people/* except /_calls/people/list /_calls/people/invite /_calls/people/withdraw
  /_calls/people/set_disabled
  """

// This is called for each of two users, on one server. If the test can't make an export work, it
// prints a line to add here, and a release waits for that.
fn set_up_users(name: Str) -> Customer {
  (user, signed_out, admin) = (joined(name), joined("old-{name}"), signed_in("admin"))
  expect signed_out.post("/_calls/sign_out", "").status() == 204
  ((clerk, _), (leaver, leaver_id)) =
    (invited("clerk-{name}", :staff), invited("left-{name}", :staff))
  giver = joined("giver-{name}")
  plant = Plant { ..aster, name: "{name}'s aster" }
  offer_id = offered(giver, plant, 9)
  _ = offered(user, plant)
  request_id = requested(user, offer_id, plant)
  giver.send(Server.requests.accept(request_id, 1))
  giver.send(Server.messages.send(request_id, "Come to {name} cottage."))
  giver.send(moving(requested(user, offer_id, plant), :waiting, :declined))
  lost_id = requested(user, offer_id, plant)
  giver.send(Server.requests.accept(lost_id, 1))
  user.send(moving(lost_id, :accepted, :collected))
  user.send(moving(lost_id, :collected, :lost))
  for asker in [copy user, copy leaver] {
    bed_id = asker.send(Server.beds.add(border))
    _ = asker.send(Server.requests.ask(bed_id, offer_id, Seen.of(plant), 1, "For {name}"))
  }

  // No aster suits this bed. The mail about a match rightly names another member's offer, and the
  // test would take that for a leak. exchange.tests checks who gets those.
  bare_bed = Bed { name: "Plot", light: :shade, soil: :chalk }
  wish = Wish { months: Month.all, note: "For {name}'s gate" }
  for poster in [copy user, copy leaver] { _ = posted(poster, wish, bare_bed) }
  user.send(Server.wanted.take_down(posted(user, wish, bare_bed).1, Seen.of(wish.note)))

  user.send(Server.beds.delete(user.send(Server.beds.add(border)), Seen.of(border)))
  Customer {
    people: [user, giver],
    staff: [copy admin, copy clerk],  // They may see every user's data.
    staff_only: ["/_calls/people/*"],
    refused: [(signed_out, "/_calls/account/my_name"), (clerk, only_for_admins)],
    leavers: [(leaver, admin.new_call(Server.people.set_disabled(leaver_id, true)))],
  }
}
