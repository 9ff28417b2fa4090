import tasks
import server/scenarios { TestClient, anonymous }
import ./account { joined }
import ./main { play }
import ./people { invited }
import ./samples { back_door, midwinter, posted }

with scenarios

// Each notice on the board, such as "ann: Nov–Jan".
pub fn board_of(viewer: TestClient) -> List<Text> {
  viewer.send(Server.wanted.board()).map(it => "{it.poster}: {months.describe(it.want.months)}")
}

test "members see every notice, newest first, and a change keeps its place" {
  play(() => {
    (ann, bo) = (joined("ann"), joined("bo"))
    (_, id) = posted(ann)
    _ = posted(bo, Wish { months: [:october] })
    ann.send(Server.wanted.change(id, Wish {
      months: [:december, :january, :december],
      note: "Hi",
    }))

    expect board_of(bo) == ["bo: Oct", "ann: Dec–Jan"]
    expect bo.send(Server.wanted.board())[1] == ShownNotice {
      id,
      poster: "ann",
      want: Want { light: :part_shade, soil: :clay, months: [:january, :december] },
      note: "Hi",
      is_own: false,
      may_take_down: false,
    }

    expect anonymous().send(Server.wanted.board()) fails e and e.kind is :signed_out
  })
}

test "a month that isn't bare is refused, and the earliest is named" {
  play(() => {
    ann = joined("ann")
    bed_id =
      ann.send(Server.beds.add(garden.Bed { ..back_door, blooming: [:january, :april, :december] }))
    expect ann.send(Server.wanted.post(bed_id, midwinter)) fails e
      and e.message == "December isn't bare in this bed."

    id = ann.send(Server.wanted.post(bed_id, Wish { months: [:may] }))
    expect ann.send(Server.wanted.change(id, Wish { months: [:april, :march, :january] })) fails e
      and e.message == "January isn't bare in this bed."
    expect board_of(ann) == ["ann: May"]
  })
}

test "a notice needs a month, and a note of up to 200 characters" {
  play(() => {
    ann = joined("ann")
    (_, id) = posted(ann)
    for (months, length, status) in [
      ("[]", 0, 400),
      (`["january"]`, 201, 400),
      (`["january"]`, 200, 200),
    ] {
      body = "\{\"id\": \"{id}\", \"wish\": \{\"months\": {months}, \"note\": \"{"🌸".repeat(length)}\"}}"
      expect ann.post("/_calls/wanted/change", body).status() == status
    }
  })
}

test "a bed has one notice, and a member has 20" {
  play(() => {
    ann = joined("ann")
    ids = List.filled_by(19, _ => posted(ann))
    expect ann.send(Server.wanted.post(ids[0].0, midwinter)) fails e
      and e.message == "This bed already has a notice."

    _ = posted(ann)
    expect posted(ann) fails e
      and e.message == "You have 20 notices up. Take one down to make room."
    _ = posted(joined("bo"))
    ann.send(Server.wanted.change(ids[1].1, Wish { months: [:october] }))
    ann.send(Server.wanted.take_down(ids[0].1, Seen.of("")))
    _ = posted(ann)
  })
}

test "nobody else posts for a bed or changes its notice, and of the others only staff take it down" {
  play(() => {
    (ann, bo, (clerk, _)) = (joined("ann"), joined("bo"), invited("clerk", :staff))
    ((bed_id, id), other_bed_id) = (posted(ann), ann.send(Server.beds.add(back_door)))

    // The answer is the same whether or not the month is bare.
    for other in [copy bo, copy clerk] {
      for wish in [Wish { months: [:october] }, Wish { months: [:may] }] {
        for bed in [copy bed_id, copy other_bed_id] {
          expect other.send(Server.wanted.post(bed, wish)) fails e and e.kind is :not_found
        }

        expect other.send(Server.wanted.change(id, wish)) fails e and e.kind is :forbidden
      }
    }

    expect bo.send(Server.wanted.take_down(id, Seen.of(""))) fails e and e.kind is :forbidden
    expect clerk.send(Server.wanted.take_down(id, Seen.of("An earlier note"))) fails e
      and e.code == "changed_elsewhere"
    expect board_of(bo) == ["ann: Nov–Jan"]

    clerk.send(Server.wanted.take_down(id, Seen.of("")))
    expect ann.send(Server.wanted.change(id, midwinter)) fails e
      and e.message == "That notice has come down."
    expect board_of(bo).is_empty()
  })
}
