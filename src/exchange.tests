// Plays generated steps against the server, and compares it with model.tests after each one.
import calls { Edit, ExportCall, Seen }
import sim
import server/scenarios {
  Checkpoint, Reply, TestClient, checkpoint, kill, last_as_reply, move_clock, set_peer, start, wait,
}
import ../share/garden { Bed, Plant }
import ../share/months { Month }
import ../share/status { Side }
import ../share/wants { Want, Wish }
import ./account { joined, signed_in }
import ./beds
import ./main { play }
import ./messages
import ./model { Club, ModelBed, positions }
import ./notices
import ./offers { Details }
import ./people { id_of }
import ./request_lists
import ./requests
import ./samples { asking, aster, border, cyclamen, daylily, hellebore, moving, offered, primrose }
import ./wanted

const descriptions: List<Bed> = [
  border,
  Bed { ..border, blooming: [:october, :march, :march] },
  Bed { ..border, light: :shade, blooming: [] },
  Bed { ..border, soil: :sand },
]

const plants: List<Plant> = [
  aster,
  hellebore,
  daylily,
  cyclamen,
  Plant { ..primrose, lights: [:shade, :sun], soils: [:sand, :clay] },
  Plant { ..aster, name: "Viola", soils: [:clay, :sand], months: [:october, :april, :october] },
]

const names: List<Text> = ["ann", "bo", "gil"]

// The model, and what the server calls the same things.
data Game {
  admin: TestClient,
  members: List<TestClient>,
  club: Club = Club {},
  bed_ids: List<Text> = [],
  offer_ids: List<Text> = [],
  request_ids: List<Text> = [],
  notice_ids: List<Text> = [],
}

// Sends a call, which has to work just if the model allowed it.
fn Game.send<T: Owned>(self, member: Int, call: ExportCall<T>, is_allowed: Bool) -> Reply {
  reply = @members[member].post_call(call)
  expect if is_allowed { reply.status() == 200 } else { 400 <= reply.status() < 500 }
  reply
}

fn Game.add_bed(edit self, owner: Int, bed: Bed) {
  @bed_ids.push(@members[owner].send(Server.beds.add(bed)))
  @club.beds.push(ModelBed { owner, bed })
}

fn Game.add_offer(edit self, giver: Int, plant: Plant, quantity: Quantity) {
  @offer_ids.push(offered(@members[giver], plant, quantity))
  @club.add_offer(giver, plant, quantity)
}

fn Game.ask(edit self, member: Int, bed: Int, offer: Int, wanted: Quantity) {
  call = asking(@bed_ids[bed], @offer_ids[offer], @club.offers[offer].plant, wanted)
  is_allowed = @club.ask(member, bed, offer, wanted)
  reply = @send(member, call, is_allowed)
  if is_allowed { @request_ids.push(reply.text_at("")) }
}

fn Game.move(edit self, member: Int, request: Int, to: Status) {
  call = moving(@request_ids[request], @club.status_shown_to(member, request), to)
  is_allowed = @club.move(member, request, to)
  _ = @send(member, call, is_allowed)
}

// One member is away at a time, so that the other two can still deal with each other.
fn Game.disable_or_enable(edit self, leaver: Int) {
  if @club.disabled.pop() is some(member) {
    @admin.send(Server.people.set_disabled(id_of(@admin, names[member]), false))
    @members[member] = signed_in(names[member])
  } else {
    @admin.send(Server.people.set_disabled(id_of(@admin, names[leaver]), true))
    @club.disable(leaver)
  }
}

// Picks a position below `count`. It's usually one that `makes_sense`, so that a game gets far.
fn pick(count: Size, makes_sense: fn(Int) -> Bool) -> Int {
  likely = positions(count).filter(position => makes_sense(position))
  if likely.is_empty() or Sim.below(6) == 5 { Sim.below(count) } else { sim.one_of(likely) }
}

fn Game.usually(self, member: Int) -> Int { pick(@members.size, other => other == member) }

fn Game.request_in(self, status: Status) -> Int {
  pick(@request_ids.size, at => @club.requests[at].status == status)
}

fn few() -> Quantity { 1 + Sim.below(3) }

type Step =
  | add_bed
  | change_bed
  | delete_bed
  | add_offer
  | change_offer
  | withdraw
  | ask
  | accept
  | decline
  | cancel
  | collect
  | lose
  | disable_or_enable
  | restart

fn Game.take(edit self, step: Step) {
  bed = pick(@bed_ids.size, at => not @club.beds[at].is_deleted)
  offer = pick(@offer_ids.size, at => @club.ranking(bed).has(at))
  (saved_bed, saved_offer) = (copy @club.beds[bed], copy @club.offers[offer])
  (owner, giver) = (@usually(saved_bed.owner), @usually(saved_offer.giver))
  match step {
    :add_bed => @add_bed(sim.one_of(@club.present()), sim.one_of(descriptions))
    :change_bed => {
      description = sim.one_of(descriptions)
      is_allowed = @club.change_bed(owner, bed, description)
      _ = @send(
        owner,
        Server.beds.update(@bed_ids[bed], Edit.of(saved_bed.bed, description)),
        is_allowed,
      )
    }
    :delete_bed => {
      is_allowed = @club.delete_bed(owner, bed)
      _ = @send(owner, Server.beds.delete(@bed_ids[bed], Seen.of(saved_bed.bed)), is_allowed)
    }
    :add_offer => @add_offer(sim.one_of(@club.present()), sim.one_of(plants), few())
    :change_offer => {
      was = Details { plant: saved_offer.plant, quantity: saved_offer.quantity }
      plant = if Sim.below(3) == 2 { sim.one_of(plants) } else { copy was.plant }
      now = Details { plant, quantity: few() }
      is_allowed = @club.change_offer(giver, offer, now.plant, now.quantity)
      _ = @send(giver, Server.offers.update(@offer_ids[offer], Edit.of(was, now)), is_allowed)
    }
    :withdraw => {
      is_allowed = @club.withdraw(giver, offer)
      _ = @send(
        giver,
        Server.offers.withdraw(@offer_ids[offer], Seen.of(saved_offer.plant)),
        is_allowed,
      )
    }
    :ask => @ask(owner, bed, offer, few())
    :accept => {
      (request, count) = (@request_in(:waiting), few())
      member = @usually(@club.giver(request))
      is_allowed = @club.accept(member, request, count)
      _ = @send(member, Server.requests.accept(@request_ids[request], count), is_allowed)
    }
    :decline => {
      request = @request_in(:waiting)
      @move(@usually(@club.giver(request)), request, :declined)
    }
    :cancel => @move(Sim.below(3), @request_in(sim.one_of([Status.waiting, :accepted])), :canceled)
    :collect => {
      request = @request_in(:accepted)
      @move(@usually(@club.asker(request)), request, :collected)
    }
    :lose => {
      request = @request_in(:collected)
      @move(@usually(@club.asker(request)), request, :lost)
    }
    :disable_or_enable => @disable_or_enable(@usually(@club.asker(@request_in(:waiting))))
    :restart => {
      kill()
      start([])
    }
  }
}

fn Game.compare_bed(self, bed: Int) {
  screen = @members[@club.beds[bed].owner].send(Server.beds.one(@bed_ids[bed]))
  expect screen.own.bed == @club.beds[bed].bed and screen.own.bare == @club.bare(bed)
  expect screen.own.accepted
    == @club.requests
      .filter(it => it.bed == bed and it.status is :accepted | :collected)
      .map(it => @club.offers[it.offer].plant)
  expect screen.own.plantings.filter(it => it.giver_has_left).map(it => it.request_id)
    == positions(@request_ids.size)
      .filter(at => @club.requests[at].bed == bed and @club.is_told_of_leaver(@club.asker(at), at))
      .map(at => @request_ids[at])
  expect screen.own.plantings.map(it => (it.request_id, it.would_now_fill))
    == positions(@request_ids.size)
      .filter(at => @club.requests[at].bed == bed)
      .filter(at => @club.requests[at].status is :waiting | :accepted | :collected)
      .map(at => (@request_ids[at], @club.line_shown_to(@club.asker(at), at)))
  expect screen.notice?.id == @club.notice_of(bed).map(at => @notice_ids[at])
  expect screen.ranked.map(row => (row.offer.id, row.fills))
    == @club.ranking(bed).map(offer => (@offer_ids[offer], @club.fills(bed, offer)))
  expect screen.unsuited.map(it => it.id)
    == @club.open_offers(bed)
      .filter(offer => not @club.suits(bed, offer))
      .map(offer => @offer_ids[offer])
}

fn Game.compare_lists(self, member: Int) {
  client = @members[member]
  own_beds = positions(@bed_ids.size)
    .filter(bed => @club.beds[bed].owner == member and not @club.beds[bed].is_deleted)
  expect client.send(Server.beds.mine()).map(own => (own.id, own.bare))
    == own_beds.map(bed => (@bed_ids[bed], @club.bare(bed)))
  for bed in own_beds { @compare_bed(bed) }

  own_offers = positions(@offer_ids.size).filter(offer => @club.offers[offer].giver == member)
  expect client.send(Server.offers.mine()).map(it => (it.id, it.remaining, it.is_withdrawn))
    == own_offers.reversed()
      .map(at => (@offer_ids[at], @club.left(at), @club.offers[at].is_withdrawn))

  for side in Side.all {
    own_requests = positions(@request_ids.size)
      .filter(at => member == if side == :giver { @club.giver(at) } else { @club.asker(at) })
    listed = client.send(Server.request_lists.mine(side))
    expect listed.map(it => it.would_now_fill)
      == own_requests.map(at => @club.line_shown_to(member, at))
    if listed.size > 0 {
      row = sim.one_of(listed)
      expect client.send(Server.messages.thread(row.id)).request == row
    }

    expect listed.map(
      it => (it.id, it.status, it.granted, it.would_fill, it.may_accept, it.other_has_left)
    )
      == own_requests.map(
        at => (
          @request_ids[at],
          @club.status_shown_to(member, at),
          @club.requests[at].given,
          @club.requests[at].would_fill,
          @club.may_accept(member, at),
          @club.is_told_of_leaver(member, at),
        )
      )
  }
}

test "the strips, the rankings, the offers and the requests follow a plain model" (
  steps: [Step; 30],
) with scenarios {
  set_time_limit(5m)
  play(() => {
    var game = Game { admin: signed_in("admin"), members: names.map(name => joined(name)) }
    for owner in [0, 0, 1] { game.add_bed(owner, border) }
    for position, giver in [2, 2, 0, 1, 2, 1] { game.add_offer(giver, plants[position], 4) }

    // Starting with more asked for than there is makes a shortage likely.
    for bed in 0..3 {
      for offer in [0, 1, 4] { game.ask(game.club.beds[bed].owner, bed, offer, 3) }
    }

    for step in steps {
      // Other steps lead nowhere without these two, so they come more often.
      for next in [step, sim.one_of([Step.ask, :accept])] {
        game.take(next)
        for member in game.club.present() { game.compare_lists(member) }
      }
    }
  })
}

// ## Wanted notices

// Its months are usually bare, and one may come twice.
fn Game.wish_for(self, bed: Int) -> Wish {
  months = List.filled_by(
    1 + Sim.below(4),
    _ => Month.all[pick(12, at => @club.bare(bed).has(Month.all[at]))],
  )
  Wish { months, note: sim.one_of(["", "Sundays"]) }
}

fn Game.post(edit self, member: Int, bed: Int, wish: Wish) {
  is_allowed = @club.post(member, bed, wish.months, wish.note)
  reply = @send(member, Server.wanted.post(@bed_ids[bed], wish), is_allowed)
  if is_allowed { @notice_ids.push(reply.text_at("")) }
}

type NoticeStep =
  | post
  | change
  | take_down
  | staff_take_down
  | many_offers
  | switch_mail
  | switch_relay
  | next_day

fn Game.take_notice_step(edit self, step: NoticeStep) {
  at = pick(@notice_ids.size, notice => @club.notices[notice].is_up)
  (notice, poster) = (copy @club.notices[at], @usually(@club.poster(at)))
  taking_down = Server.wanted.take_down(@notice_ids[at], Seen.of(notice.note))
  anyone = sim.one_of(@club.present())
  match step {
    :post => {
      bed = pick(@bed_ids.size, it => @club.notice_of(it) is none and not @club.beds[it].is_deleted)
      @post(@usually(@club.beds[bed].owner), bed, @wish_for(bed))
    }
    :change => {
      wish = @wish_for(notice.bed)
      is_allowed = @club.change_notice(poster, at, wish.months, wish.note)
      _ = @send(poster, Server.wanted.change(@notice_ids[at], wish), is_allowed)
    }
    :take_down => {
      is_allowed = @club.take_down(poster, at)
      _ = @send(poster, taking_down, is_allowed)
    }
    :staff_take_down => {
      is_allowed = @club.take_down(none, at)
      expect @admin.post_call(taking_down).status() == if is_allowed { 200 } else { 404 }
    }
    :many_offers => for _ in 0..4 { @add_offer(anyone, sim.one_of([aster, hellebore]), 1) }
    :switch_mail => {
      was_off = @club.mail_is_off.has(anyone)
      @members[anyone].send(Server.notices.set_wanted(was_off))
      @club.mail_is_off.retain(it => it != anyone)
      if not was_off { @club.mail_is_off.push(anyone) }
    }
    :switch_relay => {
      @club.relay_refuses = not @club.relay_refuses
      set_peer("smtp", if @club.relay_refuses { :status(550) } else { :ok }, optional: true)
    }
    :next_day => {
      move_clock(24h)
      @club.day += 1
    }
  }
}

fn Game.compare_board(self, member: Int) {
  board = @members[member].send(Server.wanted.board())
  expect board.notices.map(it => (it.id, it.poster, it.want, it.note, it.may_take_down))
    == @club.board().map(at => {
      (notice, poster) = (@club.notices[at], @club.poster(at))
      bed = @club.beds[notice.bed].bed
      want = Want {
        light: bed.light,
        soil: bed.soil,
        months: Month.all.filter(it => notice.months.has(it)),
      }

      (@notice_ids[at], names[poster], want, notice.note, poster == member)
    })

  expect board.own_offers.map(it => it.id)
    == positions(@offer_ids.size)
      .filter(
        at => @club.offers[at].giver == member
          and not @club.offers[at].is_withdrawn
          and @club.left(at) > 0
      )
      .map(at => @offer_ids[at])
}

// This waits for the mail, so no restart comes while one is being sent, which could repeat it.
fn Game.compare_mail(self, since: Checkpoint) {
  wait(3s)
  for member, name in names {
    received = since.outgoing_calls("MAIL {name}@example.com")
      .map(call => last_as_reply([call]))
      .filter(mail => mail.contains("/plants/"))
      .map(mail => "{mail.body.lines()[0]} {mail.header("subject")}")
    expected = @club.mail.filter(it => it.to == member and not it.is_refused).map(it => {
      giver = names[@club.offers[it.offer].giver]
      "https://app.example/plants/{@offer_ids[it.offer]} {giver} is offering {it.plant_name} for your wanted notice"
    })

    expect received.sorted() == expected.sorted()
  }
}

test "the notices and their mail follow the model, and change nothing else in it" (
  steps: [(NoticeStep, Step); 12],
) with scenarios {
  set_time_limit(5m)
  play(() => {
    var game = Game { admin: signed_in("admin"), members: names.map(name => joined(name)) }
    since = checkpoint()
    for owner in [0, 0, 1, 1, 2] { game.add_bed(owner, border) }

    // Each has one plant, so that it runs out and comes back.
    for position, giver in [2, 2, 0, 1, 2, 1] { game.add_offer(giver, plants[position], 1) }
    for bed in 0..4 {
      owner = game.club.beds[bed].owner
      for offer in [0, 1, 4] { game.ask(owner, bed, offer, 1) }
      game.post(owner, bed, Wish { months: [:october, sim.one_of(game.club.bare(bed))] })
    }

    for (notice_step, step) in steps {
      game.take_notice_step(notice_step)
      game.compare_mail(since)
      for next in [step, sim.one_of([Step.accept, :cancel, :change_offer])] {
        game.take(next)
        game.compare_mail(since)
        for member in game.club.present() { game.compare_board(member) }
      }

      for member in game.club.present() { game.compare_lists(member) }
    }
  })
}
