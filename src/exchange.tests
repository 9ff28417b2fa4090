// Plays generated steps against the server, and compares it with model.tests after each one.
import calls { Edit, ExportCall, Seen }
import sim
import server/scenarios { Reply, TestClient, kill, start }
import ../share/garden { Bed, Plant }
import ../share/status { Side }
import ./account { joined, signed_in }
import ./beds
import ./main { play }
import ./model { Club, ModelBed, ModelOffer, positions }
import ./offers { Details }
import ./people { id_of }
import ./request_lists
import ./requests
import ./samples { asking, aster, border, cyclamen, daylily, hellebore, moving, offered, primrose }

const descriptions: List<Bed> = [
  border,
  Bed { ..border, blooming: [:october, :march, :march] },
  Bed { ..border, light: :shade, blooming: [] },
  Bed { ..border, soil: :sand },
]

const plants: List<Plant> = [
  aster,
  hellebore,
  daylily,
  cyclamen,
  Plant { ..primrose, lights: [:shade, :sun], soils: [:sand, :clay] },
  Plant { ..aster, name: "Viola", soils: [:clay, :sand], months: [:october, :april, :october] },
]

const names: List<Text> = ["ann", "bo", "gil"]

// The model, and what the server calls the same things.
data Game {
  admin: TestClient,
  members: List<TestClient>,
  club: Club = Club {},
  bed_ids: List<Text> = [],
  offer_ids: List<Text> = [],
  request_ids: List<Text> = [],
}

// Sends a call, which has to work just if the model allowed it.
fn Game.send<T: Owned>(self, member: Int, call: ExportCall<T>, is_allowed: Bool) -> Reply {
  reply = @members[member].post_call(call)
  expect if is_allowed { reply.status() == 200 } else { 400 <= reply.status() < 500 }
  reply
}

fn Game.add_bed(edit self, owner: Int, bed: Bed) {
  @bed_ids.push(@members[owner].send(Server.beds.add(bed)))
  @club.beds.push(ModelBed { owner, bed })
}

fn Game.add_offer(edit self, giver: Int, plant: Plant, quantity: Quantity) {
  @offer_ids.push(offered(@members[giver], plant, quantity))
  @club.offers.push(ModelOffer { giver, plant, quantity })
}

fn Game.ask(edit self, member: Int, bed: Int, offer: Int, wanted: Quantity) {
  call = asking(@bed_ids[bed], @offer_ids[offer], @club.offers[offer].plant, wanted)
  is_allowed = @club.ask(member, bed, offer, wanted)
  reply = @send(member, call, is_allowed)
  if is_allowed { @request_ids.push(reply.text_at("")) }
}

fn Game.move(edit self, member: Int, request: Int, to: Status) {
  call = moving(@request_ids[request], @club.status_shown_to(member, request), to)
  is_allowed = @club.move(member, request, to)
  _ = @send(member, call, is_allowed)
}

// One member is away at a time, so that the other two can still deal with each other.
fn Game.disable_or_enable(edit self, leaver: Int) {
  if @club.disabled.pop() is some(member) {
    @admin.send(Server.people.set_disabled(id_of(@admin, names[member]), false))
    @members[member] = signed_in(names[member])
  } else {
    @admin.send(Server.people.set_disabled(id_of(@admin, names[leaver]), true))
    @club.disable(leaver)
  }
}

// Picks a position below `count`. It's usually one that `makes_sense`, so that a game gets far.
fn pick(count: Size, makes_sense: fn(Int) -> Bool) -> Int {
  likely = positions(count).filter(position => makes_sense(position))
  if likely.is_empty() or Sim.below(6) == 5 { Sim.below(count) } else { sim.one_of(likely) }
}

fn Game.usually(self, member: Int) -> Int { pick(@members.size, other => other == member) }

fn Game.request_in(self, status: Status) -> Int {
  pick(@request_ids.size, at => @club.requests[at].status == status)
}

fn few() -> Quantity { 1 + Sim.below(3) }

type Step =
  | add_bed
  | change_bed
  | delete_bed
  | add_offer
  | change_offer
  | withdraw
  | ask
  | accept
  | decline
  | cancel
  | collect
  | lose
  | disable_or_enable
  | restart

fn Game.take(edit self, step: Step) {
  bed = pick(@bed_ids.size, at => not @club.beds[at].is_deleted)
  offer = pick(@offer_ids.size, at => @club.ranking(bed).has(at))
  (saved_bed, saved_offer) = (copy @club.beds[bed], copy @club.offers[offer])
  (owner, giver) = (@usually(saved_bed.owner), @usually(saved_offer.giver))
  match step {
    :add_bed => @add_bed(sim.one_of(@club.present()), sim.one_of(descriptions))
    :change_bed => {
      description = sim.one_of(descriptions)
      is_allowed = @club.change_bed(owner, bed, description)
      _ = @send(
        owner,
        Server.beds.update(@bed_ids[bed], Edit.of(saved_bed.bed, description)),
        is_allowed,
      )
    }
    :delete_bed => {
      is_allowed = @club.delete_bed(owner, bed)
      _ = @send(owner, Server.beds.delete(@bed_ids[bed], Seen.of(saved_bed.bed)), is_allowed)
    }
    :add_offer => @add_offer(sim.one_of(@club.present()), sim.one_of(plants), few())
    :change_offer => {
      was = Details { plant: saved_offer.plant, quantity: saved_offer.quantity }
      plant = if Sim.below(3) == 2 { sim.one_of(plants) } else { copy was.plant }
      now = Details { plant, quantity: few() }
      is_allowed = @club.change_offer(giver, offer, now.plant, now.quantity)
      _ = @send(giver, Server.offers.update(@offer_ids[offer], Edit.of(was, now)), is_allowed)
    }
    :withdraw => {
      is_allowed = @club.withdraw(giver, offer)
      _ = @send(
        giver,
        Server.offers.withdraw(@offer_ids[offer], Seen.of(saved_offer.plant)),
        is_allowed,
      )
    }
    :ask => @ask(owner, bed, offer, few())
    :accept => {
      (request, count) = (@request_in(:waiting), few())
      member = @usually(@club.giver(request))
      is_allowed = @club.accept(member, request, count)
      _ = @send(member, Server.requests.accept(@request_ids[request], count), is_allowed)
    }
    :decline => {
      request = @request_in(:waiting)
      @move(@usually(@club.giver(request)), request, :declined)
    }
    :cancel => @move(Sim.below(3), @request_in(sim.one_of([Status.waiting, :accepted])), :canceled)
    :collect => {
      request = @request_in(:accepted)
      @move(@usually(@club.asker(request)), request, :collected)
    }
    :lose => {
      request = @request_in(:collected)
      @move(@usually(@club.asker(request)), request, :lost)
    }
    :disable_or_enable => @disable_or_enable(@usually(@club.asker(@request_in(:waiting))))
    :restart => {
      kill()
      start([])
    }
  }
}

fn Game.compare_bed(self, bed: Int) {
  screen = @members[@club.beds[bed].owner].send(Server.beds.one(@bed_ids[bed]))
  expect screen.own.bed == @club.beds[bed].bed and screen.own.bare == @club.bare(bed)
  expect screen.own.accepted
    == @club.requests
      .filter(it => it.bed == bed and it.status is :accepted | :collected)
      .map(it => @club.offers[it.offer].plant)
  expect screen.own.plantings.filter(it => it.giver_has_left).map(it => it.request_id)
    == positions(@request_ids.size)
      .filter(at => @club.requests[at].bed == bed and @club.is_told_of_leaver(@club.asker(at), at))
      .map(at => @request_ids[at])
  expect screen.ranked.map(row => (row.offer.id, row.fills))
    == @club.ranking(bed).map(offer => (@offer_ids[offer], @club.fills(bed, offer)))
  expect screen.unsuited.map(it => it.id)
    == @club.open_offers(bed)
      .filter(offer => not @club.suits(bed, offer))
      .map(offer => @offer_ids[offer])
}

fn Game.compare_lists(self, member: Int) {
  client = @members[member]
  own_beds = positions(@bed_ids.size)
    .filter(bed => @club.beds[bed].owner == member and not @club.beds[bed].is_deleted)
  expect client.send(Server.beds.mine()).map(own => (own.id, own.bare))
    == own_beds.map(bed => (@bed_ids[bed], @club.bare(bed)))
  for bed in own_beds { @compare_bed(bed) }

  own_offers = positions(@offer_ids.size).filter(offer => @club.offers[offer].giver == member)
  expect client.send(Server.offers.mine()).map(it => (it.id, it.remaining, it.is_withdrawn))
    == own_offers.reversed()
      .map(at => (@offer_ids[at], @club.left(at), @club.offers[at].is_withdrawn))

  for side in Side.all {
    own_requests = positions(@request_ids.size)
      .filter(at => member == if side == :giver { @club.giver(at) } else { @club.asker(at) })
    expect client.send(Server.request_lists.mine(side))
        .map(it => (it.id, it.status, it.granted, it.would_fill, it.may_accept, it.other_has_left))
      == own_requests.map(
        at => (
          @request_ids[at],
          @club.status_shown_to(member, at),
          @club.requests[at].given,
          @club.requests[at].would_fill,
          @club.may_accept(member, at),
          @club.is_told_of_leaver(member, at),
        )
      )
  }
}

test "the strips, the rankings, the offers and the requests follow a plain model" (
  steps: [Step; 30],
) with scenarios {
  set_time_limit(5m)
  play(() => {
    var game = Game { admin: signed_in("admin"), members: names.map(name => joined(name)) }
    for owner in [0, 0, 1] { game.add_bed(owner, border) }
    for position, giver in [2, 2, 0, 1, 2, 1] { game.add_offer(giver, plants[position], 4) }

    // Starting with more asked for than there is makes a shortage likely.
    for bed in 0..3 {
      for offer in [0, 1, 4] { game.ask(game.club.beds[bed].owner, bed, offer, 3) }
    }

    for step in steps {
      // Other steps lead nowhere without these two, so they come more often.
      for next in [step, sim.one_of([Step.ask, :accept])] {
        game.take(next)
        for member in game.club.present() { game.compare_lists(member) }
      }
    }
  })
}
