import calls { Edit }
import tasks
import server/scenarios { TestClient, anonymous, kill, start }
import ../share/status { Status }
import ./account { joined, signed_in }
import ./main { play }
import ./people { invited }
import ./samples { asking, back_door, christmas_rose, mahonia, midwinter, moving, offered, posted }
import ./requests

with scenarios

// Each notice on the board, such as "ann: Nov–Jan".
pub fn board_of(viewer: TestClient) -> List<Text> {
  viewer.send(Server.wanted.board()).notices
    .map(it => "{it.poster}: {months.describe(it.want.months)}")
}

test "members see every notice, newest first, and a change keeps its place" {
  play(() => {
    (ann, bo) = (joined("ann"), joined("bo"))
    (_, id) = posted(ann)
    _ = posted(bo, Wish { months: [:october] })
    ann.send(Server.wanted.change(id, Wish {
      months: [:december, :january, :december],
      note: "Hi",
    }))

    expect board_of(bo) == ["bo: Oct", "ann: Dec–Jan"]
    expect bo.send(Server.wanted.board()).notices[1] == ShownNotice {
      id,
      poster: "ann",
      want: Want { light: :part_shade, soil: :clay, months: [:january, :december] },
      note: "Hi",
      is_own: false,
      may_take_down: false,
    }

    expect anonymous().send(Server.wanted.board()) fails e and e.kind is :signed_out
  })
}

test "a month that isn't bare is refused, and the earliest is named" {
  play(() => {
    ann = joined("ann")
    bed_id = ann.send(Server.beds.add(Bed { ..back_door, blooming: [:january, :april, :december] }))
    expect ann.send(Server.wanted.post(bed_id, midwinter)) fails e
      and e.message == "December isn't bare in this bed."

    id = ann.send(Server.wanted.post(bed_id, Wish { months: [:may] }))
    expect ann.send(Server.wanted.change(id, Wish { months: [:april, :march, :january] })) fails e
      and e.message == "January isn't bare in this bed."
    expect board_of(ann) == ["ann: May"]
  })
}

test "a notice needs a month, and a note of up to 200 characters" {
  play(() => {
    ann = joined("ann")
    (_, id) = posted(ann)
    for (months, length, status) in [
      ("[]", 0, 400),
      (`["january"]`, 201, 400),
      (`["january"]`, 200, 200),
    ] {
      body = "\{\"id\": \"{id}\", \"wish\": \{\"months\": {months}, \"note\": \"{"🌸".repeat(length)}\"}}"
      expect ann.post("/_calls/wanted/change", body).status() == status
    }
  })
}

test "a bed has one notice, and a member has 20" {
  play(() => {
    ann = joined("ann")
    ids = List.filled_by(19, _ => posted(ann))
    expect ann.send(Server.wanted.post(ids[0].0, midwinter)) fails e
      and e.message == "This bed already has a notice."

    _ = posted(ann)
    expect posted(ann) fails e
      and e.message == "You have 20 notices up. Take one down to make room."
    _ = posted(joined("bo"))
    ann.send(Server.wanted.change(ids[1].1, Wish { months: [:october] }))
    ann.send(Server.wanted.take_down(ids[0].1, Seen.of("")))
    _ = posted(ann)
  })
}

test "nobody else posts for a bed or changes its notice, and of the others only staff take it down" {
  play(() => {
    (ann, bo, (clerk, _)) = (joined("ann"), joined("bo"), invited("clerk", :staff))
    ((bed_id, id), other_bed_id) = (posted(ann), ann.send(Server.beds.add(back_door)))

    // The answer is the same whether or not the month is bare.
    for other in [copy bo, copy clerk] {
      for wish in [Wish { months: [:october] }, Wish { months: [:may] }] {
        for bed in [copy bed_id, copy other_bed_id] {
          expect other.send(Server.wanted.post(bed, wish)) fails e and e.kind is :not_found
        }

        expect other.send(Server.wanted.change(id, wish)) fails e and e.kind is :forbidden
      }
    }

    expect bo.send(Server.wanted.take_down(id, Seen.of(""))) fails e and e.kind is :forbidden
    expect clerk.send(Server.wanted.take_down(id, Seen.of("An earlier note"))) fails e
      and e.code == "changed_elsewhere"
    expect board_of(bo) == ["ann: Nov–Jan"]

    clerk.send(Server.wanted.take_down(id, Seen.of("")))
    expect ann.send(Server.wanted.change(id, midwinter)) fails e
      and e.message == "That notice has come down."
    expect board_of(bo).is_empty()
  })
}

test "a month leaves a notice when a plant is accepted for it, and never returns by itself" {
  play(() => {
    (ann, bo, gil) = (joined("ann"), joined("bo"), joined("gil"))
    ((bed_id, id), roses) = (posted(ann), offered(gil, christmas_rose))
    first = ann.send(asking(bed_id, roses, christmas_rose))
    expect board_of(bo) == ["ann: Nov–Jan"]
    gil.send(Server.requests.accept(first, 1))
    expect board_of(bo) == ["ann: Nov"]
    gil.send(moving(first, :accepted, :canceled))
    expect months.describe(ann.send(Server.beds.one(bed_id)).own.bare) == "Sep–Feb"
    expect board_of(bo) == ["ann: Nov"]

    ann.send(Server.wanted.change(id, midwinter))
    expect board_of(bo) == ["ann: Nov–Jan"]
    second = ann.send(asking(bed_id, roses, christmas_rose))
    gil.send(Server.requests.accept(second, 1))
    expect board_of(bo) == ["ann: Nov"]
    for (from, to) in [(Status.accepted, Status.collected), (Status.collected, Status.lost)] {
      ann.send(moving(second, from, to))
      expect board_of(bo) == ["ann: Nov"]
    }

    bo.send(Server.requests.accept(ann.send(asking(bed_id, offered(bo, mahonia), mahonia)), 1))
    expect board_of(bo).is_empty()
  })
}

// Returns the bed as it's now described.
fn edited(owner: TestClient, bed_id: Str, make_edit: fn(edit Bed)) -> ignorable Bed {
  was = owner.send(Server.beds.one(bed_id)).own.bed
  var bed = copy was
  make_edit(edit bed)
  owner.send(Server.beds.update(bed_id, Edit.of(was, bed)))
}

test "a notice follows its bed, and comes down with it or with its poster" {
  play(() => {
    (ann, (bo, bo_id), admin) = (joined("ann"), invited("bo"), signed_in("admin"))
    (bed_id, id) = posted(ann)
    _ = posted(bo, Wish { months: [:october] })
    ann.send(Server.wanted.change(id, Wish { ..midwinter, note: "Any size" }))
    edited(ann, bed_id, bed => { bed.name = "Side gate" })
    expect board_of(ann) == ["bo: Oct", "ann: Nov–Jan"]
    edited(ann, bed_id, bed => { bed.blooming = [:november] })
    expect board_of(ann) == ["bo: Oct", "ann: Dec–Jan"]
    edited(ann, bed_id, bed => { bed.blooming = [] })
    expect board_of(ann) == ["bo: Oct", "ann: Dec–Jan"]

    way = each("soil", "light", "months")
    now = edited(ann, bed_id, bed => match way {
      "soil" => { bed.soil = :loam }
      "light" => { bed.light = :shade }
      else => { bed.blooming = [:december, :january] }
    })

    expect board_of(ann) == ["bo: Oct"]
    _ = ann.send(Server.wanted.post(bed_id, Wish { months: [:november] }))
    kill()
    start([])
    expect board_of(ann) == ["ann: Nov", "bo: Oct"]
    ann.send(Server.beds.delete(bed_id, Seen.of(now)))
    expect board_of(ann) == ["bo: Oct"]

    _ = (posted(ann), posted(bo))
    for is_disabled in [true, false] {
      admin.send(Server.people.set_disabled(bo_id, is_disabled))
      expect board_of(ann) == ["ann: Nov–Jan"]
    }
  })
}

test "a notice that's saved just as a plant is accepted has none of that plant's months" {
  play(() => {
    (ann, gil) = (joined("ann"), joined("gil"))
    (bed_id, id) = posted(ann, Wish { months: [:october, :december] })
    request_id = ann.send(asking(bed_id, offered(gil, christmas_rose), christmas_rose))
    racing = [
      ann.new_call(Server.wanted.change(id, midwinter)),
      gil.new_call(Server.requests.accept(request_id, 1)),
    ]

    simulate(only: [], () => {
      statuses = tasks.map_index(2, i => racing[i].send().status())
      expect (statuses == [200, 200] and board_of(gil) == ["ann: Nov"])
        or (statuses == [400, 200] and board_of(gil) == ["ann: Oct"])
    })
  })
}

test "a notice that's posted just as its poster is disabled doesn't stay up" {
  play(() => {
    ((bo, bo_id), admin) = (invited("bo"), signed_in("admin"))
    racing = [
      bo.new_call(Server.wanted.post(bo.send(Server.beds.add(back_door)), midwinter)),
      admin.new_call(Server.people.set_disabled(bo_id, true)),
    ]

    simulate(only: [], () => {
      statuses = tasks.map_index(2, i => racing[i].send().status())
      expect statuses == [200, 200] or statuses == [401, 200]
      expect board_of(admin).is_empty()
    })
  })
}
