// Where a request has got to.

pub type Status =
  | waiting
  | accepted
  | collected
  | declined
  | canceled
  | closed  // The offer was withdrawn while the request was waiting.
  | lost    // The plant was collected, and has since died or been dug up.

// Whether the plant's months are on the bed's strip.
pub fn Status.is_on_strip(self) -> Bool { self is :accepted | :collected }

// Whether the giver has that many fewer plants to give.
pub fn Status.takes_plants(self) -> Bool { self is :accepted | :collected | :lost }

// Whether the two still have something to settle.
pub fn Status.is_open(self) -> Bool { self is :waiting | :accepted }

// No strip shows a plant that its giver could still give to someone else.
claim every status: Status {
  if status.is_on_strip() { status.takes_plants() }
}

// The two people in a request.
pub type Side = giver | asker

// What one of them is told while the other is disabled.
pub fn has_left_notice(name: Str) -> Text { "{name} is no longer a member." }
