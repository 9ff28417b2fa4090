# Notes

## Open questions
- Should news that came while a mail was still being tried get a mail of its own, if that mail is then given up on? Say the relay is down for four days, and Gil writes on the first and on the third. One waiting mail stands for both messages, and a dropped mail isn't sent later, so Ann hears nothing until he writes again. The same goes for an offer that starts to match a second time during the outage.

## Rules that must always hold

### Who may see and do what
- A visitor sees only the screens for signing in and joining. Anyone with an email address may join.
- A member sees every offer and its giver's name. They describe their own beds, offer their own plants, and ask for other people's.
- Nobody else sees or changes my beds, not even staff. All that a giver learns of one is that their plant suits it, and how many bare months it would have filled when I asked. The only exception is a wanted notice, which shows every member my name, the bed's light and soil, the months that I chose and my note.
- Only the giver and the asker see a request, and what they write to each other about it.
- Only its giver changes an offer. Staff may withdraw one, and do nothing else to it.
- Only staff see email addresses. They invite and disable members, and admins give out roles.

### Names
- Nobody joins or is invited under a name that someone else has. Names are compared without regard to capitals, spaces or invisible characters.
- "Admin" is always taken, and is only given to the admins that the server's settings add.

### The strip and the ranking
- A month is bare when neither the bed nor any of its accepted plants flowers in it. A request that's still waiting fills nothing.
- A plant earns credit only for bare months, and for each of them once.
- A plant is ranked for a bed, asked for or accepted only if it suits both the light and the soil.
- A plant that fills more bare months is never ranked below one that fills fewer.

### Requests
- Only the giver can accept or decline a request.
- A request is never accepted for more plants than remain, or for more than were asked for.
- No request is accepted while its asker is disabled.
- The plants that remain are those offered, less those that were accepted and not canceled.
- Plants only go back on offer when their request is canceled.
- Nobody asks in my name, for someone else's bed, or for their own plant.
- Once anyone has asked for a plant, its description can't change. So I get what I asked for, and no edit of a giver's redraws my strip.
- Nothing that I do is marked as unread news for me.
- A request never goes back a step, and none is erased. What was asked, when, and for what credit never changes.
- The number in a request's "Would now fill" line is the credit that its plant would earn in that bed's ranking at that moment.
- That line and its order are the asker's alone. A giver's list keeps the order of asking.
- That line is only advice. It never moves a request, and never changes the credit that was saved with it.

### Wanted notices
- A notice only ever has months that its poster chose and that are bare in its bed. A month leaves as soon as it stops being bare, and never returns by itself.
- Nothing that others are sent about a notice depends on the bed's name, or on a month that its poster didn't choose.
- Only a bed's owner posts a notice for it, and only they change it. A bed has at most one, and a member at most 20.
- A notice comes down when its poster or staff take it down, when it has no months left, when its bed is deleted or changes light or soil, or when its poster is disabled. Nothing else takes it down, and nothing restores it.
- Notices reserve nothing, and make no difference to the ranking, credit, requests or the top bar's counts.

### Daily limits
- In a calendar day, by UTC, a member may send 200 messages, make 100 requests, add 100 beds and add 1,000 offers. Staff have the same limits.
- Nobody adds more in a day than those allow, and nobody uses up another member's allowance.
- Only what's saved counts. Canceling, deleting, withdrawing and restarting give nothing back.

### Mail
- No mail has the text of a message.
- Nobody who has turned mail off is sent any about requests or wanted notices.
- What one member does sends any one other member at most 20 mails about requests in a calendar day, by UTC, and at most 5 about wanted notices. Neither uses up the other.
- A member is mailed only once that an offer matches their notices, and never about their own action.
- A mail that was given up on never holds back a later one.
- An action succeeds however many notices match.

## Other rules that a user would notice
- Invited and disabled members hold their names. Withdrawing an invitation frees its name, and so does sending it again under another.
- Members who already share a name keep it, and so does anyone who was already named "Admin". An invitation can always be sent again under its own name.
- A name that's taken is refused at both steps of joining, and the first step doesn't hold it. So a visitor can tell whether a name is taken, though not by which address.
- A member may have 500 offers that aren't withdrawn, counting those with no plants left.
- One more than a daily limit is refused and changes nothing, as in "You've reached today's limit of 200 messages. Try again tomorrow." Any other refusal comes first, and everything else still works.
- The message that goes with asking isn't counted as a message. Nor is anything counted that was added under a release with no daily limits.
- A giver may change an offer's note at any time until they withdraw it, since collection times change. Those who have asked aren't told.
- Of two plants that fill as many months, the one that was offered first is ranked first.
- A bed's ranking leaves out its owner's offers, and those that are withdrawn or have none left.
- A member may ask for a plant that suits their bed and fills nothing. It earns no credit, and is listed apart from the ranking.
- A giver sees a request's credit from the time of asking, and never a live figure. The words say so, as in "3 bare months when they asked", also when it was none.
- If a waiting request's plant would now fill more or fewer bare months than when it was asked for, its asker sees "Would now fill no bare months.", "Would now fill 1 bare month." and so on. That's on My requests, on the request's screen and under the bed's strip, whether or not the offer has plants left. If the number is the same there's no line, even if the months are different ones.
- On My requests and under a strip, the waiting requests are in the order of asking, but those that say "Would now fill no bare months." go last. One that filled nothing from the start has no line, and keeps its place.
- Accept always asks first, even for one plant, naming the plant and the asker. The answer is for that request alone, and the question goes if the request stops waiting.
- A giver may accept for fewer plants than were asked for.
- An accepted plant still counts after its bed stops suiting it. It stays on the strip with a warning, until its request is canceled or it's marked lost.
- A bed has at most one waiting request for each offer.
- Waiting requests reserve nothing. They go on waiting when the last plant goes, since it may come back.
- Either person can cancel an accepted request until the asker marks it collected. The plants go back on offer, and their months leave the strip.
- If a collected plant dies, its owner can mark it lost. Its months are bare again. The giver isn't told, and their count stays as it was.
- Withdrawing an offer is final. It closes the waiting requests, and the accepted ones stand. If over 500 are waiting, the rest close just afterwards, and can't be accepted meanwhile.
- Closing a request is news to each of its people except whoever withdrew the offer or disabled its giver, however many wait. What was already unread for them stays unread.
- Changing a bed's light or soil cancels its waiting requests for plants that no longer suit it.
- A bed can't be deleted while one of its requests is waiting, or is accepted and not yet collected.
- Disabling a member withdraws their offers. Their other requests stand, and the other person keeps every move but accepting.
- Wherever the other person sees a disabled member's waiting or accepted request, including under a bed's strip, it says "Bo is no longer a member." A settled one doesn't. Enabling the member lifts that, and their waiting requests can be accepted again.
- The question before declining a disabled member's request says "Bo is no longer a member, and won't be told."
- A bed's screen names the fewest offers that would together fill all the months that any could, if that takes more than one.
- Each person is mailed when the other makes or moves a request. The message that goes with asking has no mail of its own.
- Every other message is mailed, unless its reader was already mailed about a message in that request and hasn't opened the request since. Mail about a move doesn't count as that, and nor does mail that was dropped, as when they had mail turned off.
- A mail is given up on when the relay refuses it, or after three days of failing for any other reason. It's then dropped: it isn't sent later, and doesn't count as having told its reader. It still counts toward its day's limit.
- Mail over the day's limit is dropped, and isn't sent later, even if it's about a message. The action still succeeds and shows in the app. A mail counts on the day of the action, even if the relay is down until the next.
- Mail that an offer has gone counts against whoever withdrew it or disabled its giver. They aren't mailed about it themselves.
- The counts in the top bar are of requests with something unread, and of waiting ones that the giver still has plants for, unless the asker is disabled.
- In high contrast mode (forced colors), a chosen light, soil, month, color or shape is a filled tile, and the keyboard's focus is a ring around a tile. The colors keep their own colors, and they and the shapes show their names.
- A notice has one or more months, and a note of up to 200 characters, which may be empty. Its form starts with the bare months that no offer in the bed's ranking fills.
- A notice's form keeps what's ticked while it's open, even if a month stops being bare. Saving that month is refused, and the last save that isn't refused stands.
- That refusal names the first such month in the order that the app writes the ticked months, as in "Apr, Nov–Feb", where a run over New Year stays in one piece. So of December to February it's December, and of February and December alone it's February.
- The Wanted screen has every notice, newest first, and a change keeps its place. It draws 50 at a time.
- Each notice suggests up to three plants from the guide that suit it and flower in its months: most of those months first, then alphabetically. Choosing one fills in an ordinary offer.
- An offer matches a notice if it isn't the poster's, isn't withdrawn, has plants left, suits both the light and the soil, and flowers in one of the notice's months. A viewer is shown their own offers that match, with most months first, and beyond five at a press.
- A poster is mailed when an offer starts to match one of their notices, by being added, being edited or getting plants back. Posting or changing a notice sends none, and nor does an edit to an offer that matched it already. Nobody is mailed that staff took their notice down.
- That mail names the giver, and counts against whoever acted, who may be an asker that canceled. It names the plant as it was then, and is still sent if the offer or the notice goes while the relay is down.
- If that mail is dropped, because of the limit, because mail was off, because it was given up on or because it was their own action, it isn't sent later and doesn't count as the once. So they're mailed if the offer stops matching and starts again.
- If over 1,000 notices are up, the older ones are matched just after the action, as they are by then.
