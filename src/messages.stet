// What a giver and an asker write to each other, as when they arrange to hand a plant over.
import server/backend { Tx, User }
import ../share/garden { Message }
import ../share/status { Status }
import ./access
import ./account
import ./allowances
import ./brief
import ./history
import ./notices
import ./request_lists { ShownRequest }
import ./state { Entry, State }

pub type Content = said(Text) | moved(Status)

pub data ShownEntry { author: Text, is_mine: Bool, at: Moment, content: Content }

// The entries are oldest first.
pub data Thread { request: ShownRequest, entries: List<ShownEntry> }

export query thread(user: User, db: State, id: Text) -> Thread {
  claim if succeeds {
    result.request.would_now_fill == brief.would_now_fill(db, user, id)
  }

  Thread {
    request: request_lists.one(db, user, id),
    entries: access.history(db, user, id).map(entry => shown(db, user, entry)),
  }
}

fn shown(db: State, user: User, entry: Entry) -> ShownEntry {
  ShownEntry {
    author: account.name_of(db, entry.author_id),
    is_mine: entry.author_id == user.id,
    at: entry.at,
    content: match entry.event {
      :said(text) => :said(text)
      :moved(to) => :moved(to)
    },
  }
}

export mutation send(user: User, edit db: State, edit tx: Tx, id: Text, text: Message) {
  claim succeeds
    == ((old db).requests.row(id) is some(saved)
      and (saved.giver_id == user.id or saved.asker_id == user.id)
      and brief.added_today(old db, user, old tx.now, "messages") < 200)

  request = access.request(db, user, id)
  allowances.use_one(edit db, user, tx.now, :messages)
  position = history.add(edit db, tx, id, request, :said(text), user.id)
  notices.tell_of_message(edit db, edit tx, id, request, position)
}

// `count` is how many entries the screen has shown, so one that has come since stays unread.
export mutation mark_read(user: User, edit db: State, id: Text, count: Int) {
  key: (Text, Text) = (user.id, id)
  if db.unread.get(key) is some(position) and position < count { db.unread.remove(key) }
  if db.mailed.get(key) is some(position) and position < count { db.mailed.remove(key) }
}
