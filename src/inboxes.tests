// Plays generated steps against the server, and after each one compares every member's mail with
// what NOTES.md says that they should have had. The model shares no logic with the server.
import calls { Seen }
import sim
import server/scenarios {
  Checkpoint, TestClient, checkpoint, kill, last_as_reply, move_clock, set_peer, start, wait,
}
import ../share/garden { Message }
import ../share/status { Status }
import ./account { joined }
import ./beds
import ./main { play }
import ./messages
import ./notices
import ./offers
import ./requests
import ./samples { aster, border, moving, offered }

type Who = ann | bo | gil

data Mail { from: Who, to: Who, day: Int, subject: Text, is_refused: Bool }

// `told` are those who have been mailed about a message in it, and haven't opened it since.
data Thread { id: Text, asker: Who, giver: Who, status: Status = :waiting, told: List<Who> = [] }

fn Thread.other(self, who: Who) -> Who {
  if who == @asker { @giver } else { @asker }
}

data Post {
  clients: List<TestClient>,  // These two are in the order of `Who`.
  offer_ids: List<Text>,
  since: Checkpoint,
  threads: List<Thread> = [],
  mail_is_off: List<Who> = [],
  relay_refuses: Bool = false,
  expected: List<Mail> = [],
}

const secret: Message = "I'm at 4 Mill Lane."

// Returns whether it arrives. One that the relay refuses still counts toward the limit.
fn Post.mail(edit self, from: Who, to: Who, subject: Str) -> ignorable Bool {
  day = checkpoint().at / 86_400_000
  sent_today = @expected.count(it => (it.from, it.to, it.day) == (from, to, day))
  if @mail_is_off.has(to) or sent_today == 20 { return false }
  @expected.push(Mail { from, to, day, subject, is_refused: @relay_refuses })
  not @relay_refuses
}

fn Post.ask(edit self, asker: Who, giver: Who, message: Message?) {
  client = @clients[Int(asker)]
  bed_id = client.send(Server.beds.add(border))
  id = client.send(Server.requests.ask(bed_id, @offer_ids[Int(giver)], Seen.of(aster), 1, message))
  @threads.push(Thread { id, asker, giver })
  @mail(asker, giver, "{asker.name} asked for your Aster")
}

fn Post.write(edit self, at: Int, author: Who) {
  reader = @threads[at].other(author)
  @clients[Int(author)].send(Server.messages.send(@threads[at].id, secret))
  if @threads[at].told.has(reader) { return }
  if @mail(author, reader, "{author.name} wrote to you about Aster") {
    @threads[at].told.push(reader)
  }
}

// Makes the calls that the page would.
fn Post.open(edit self, at: Int, reader: Who) {
  (client, id) = (@clients[Int(reader)], @threads[at].id)
  shown = client.send(Server.messages.thread(id))
  if shown.request.is_unread {
    client.send(Server.messages.mark_read(id, shown.entries.size))
  }

  @threads[at].told.retain(it => it != reader)
}

// The giver accepts a waiting request, and anyone who can cancels one.
fn Post.move(edit self, at: Int, who: Who) {
  thread = copy @threads[at]
  if thread.status is not :waiting | :accepted { return }
  to: Status = if who == thread.giver and thread.status == :waiting { :accepted } else { :canceled }
  @clients[Int(who)].send(
    if to == :accepted {
      Server.requests.accept(thread.id, 1)
    } else {
      moving(thread.id, thread.status, to)
    }
  )
  @threads[at].status = to
  @mail(who, thread.other(who), "{who.name} {to.name} the request for Aster")
}

// The giver then offers the plant again.
fn Post.withdraw(edit self, giver: Who) {
  client = @clients[Int(giver)]
  client.send(Server.offers.withdraw(@offer_ids[Int(giver)], Seen.of(aster)))
  @offer_ids[Int(giver)] = offered(client, aster, 999)
  for at in 0..@threads.size {
    if @threads[at].giver == giver and @threads[at].status == :waiting {
      @threads[at].status = :closed
      @mail(giver, @threads[at].asker, "Aster is no longer on offer")
    }
  }
}

// Two or three of these reach the limit.
fn Post.pester(edit self, asker: Who, giver: Who) {
  for _ in 0..4 {
    @ask(asker, giver, none)
    @move(@threads.size - 1, asker)
  }
}

fn Post.switch_mail(edit self, who: Who) {
  was_off = @mail_is_off.has(who)
  @clients[Int(who)].send(Server.notices.set_wanted(was_off))
  if was_off { @mail_is_off.retain(it => it != who) } else { @mail_is_off.push(who) }
}

type Step =
  | ask
  | write
  | open
  | move
  | withdraw
  | pester
  | switch_mail
  | switch_relay
  | let_hours_pass
  | restart

// Each step is by one of the two people in a recent request, so that steps often meet.
fn Post.take(edit self, step: Step) {
  at = @threads.size - 1 - Sim.below(2)
  who = sim.one_of([@threads[at].asker, @threads[at].giver])
  match step {
    :ask => @ask(who, sim.one_of(Who.all.filter(it => it != who)), sim.one_of([none, some(secret)]))
    :write => @write(at, who)
    :open => @open(at, who)
    :move => @move(at, who)
    :withdraw => @withdraw(@threads[at].giver)
    :pester => @pester(who, @threads[at].other(who))
    :switch_mail => @switch_mail(who)
    :switch_relay => {
      @relay_refuses = not @relay_refuses
      set_peer("smtp", if @relay_refuses { :status(550) } else { :ok }, optional: true)
    }
    :let_hours_pass => move_clock(9h)
    :restart => {
      kill()
      start([])
    }
  }
}

// This waits for the mail, so no restart comes while one is being sent, which could repeat it.
fn Post.compare(self) {
  wait(3s)
  for who in Who.all {
    received = @since.outgoing_calls("MAIL {who.name}@example.com")
    expect received.map(call => Text(last_as_reply([call]).header("subject"))).sorted()
      == @expected.filter(it => it.to == who and not it.is_refused).map(it => it.subject).sorted()
  }
}

test "each member gets just the mail that they should" (steps: [Step; 20]) with scenarios {
  set_time_limit(5m)
  play(() => {
    clients = Who.all.map(who => joined(who.name))
    offer_ids = clients.map(client => offered(client, aster, 999))
    var post = Post { clients, offer_ids, since: checkpoint() }
    for _ in 0..2 { post.pester(:ann, :gil) }
    post.ask(:ann, :gil, secret)
    post.ask(:bo, :gil, none)
    post.compare()
    for step in steps {
      // A message after each step shows what that step did to the mail.
      for next in [step, :write] {
        post.take(next)
        post.compare()
      }
    }

    expect post.since.places_reached("Mill Lane").is_empty()
  })
}
