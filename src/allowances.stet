// What a member may add in a day. Anyone can join, and nothing erases a message or a request.
import calls
import time
import server/backend { User }
import ./state { Addition, State }

// Call this after a mutation's other checks, since their refusals come first.
pub fn use_one(edit db: State, user: User, now: Moment, kind: Addition) {
  key = (Text(user.id), time.date(now), Text(kind.name))
  count = db.added.get(key) else 0
  if count >= kind.daily_limit {
    limit = "{kind.daily_limit.with_commas()} {kind.name}"
    fail calls.invalid("You've reached today's limit of {limit}. Try again tomorrow.")
  }

  db.added.put(key, count + 1)
}
