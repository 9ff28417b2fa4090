# Notes

## Open questions
None.

## Rules that must always hold

### Who may see and do what
- A visitor sees only the screens for signing in and joining. Anyone with an email address may join.
- A member sees every offer and its giver's name. They describe their own beds, offer their own plants, and ask for other people's.
- Nobody else sees or changes my beds, not even staff. All that a giver learns of one is that their plant suits it, and how many bare months it would have filled when I asked.
- Only the giver and the asker see a request, and what they write to each other about it.
- Only its giver changes an offer. Staff may withdraw one, and do nothing else to it.
- Only staff see email addresses. They invite and disable members, and admins give out roles.

### Names
- Nobody joins or is invited under a name that someone else has. Names are compared without regard to capitals, spaces or invisible characters.
- "Admin" is always taken, and is only given to the admins that the server's settings add.

### The strip and the ranking
- A month is bare when neither the bed nor any of its accepted plants flowers in it. A request that's still waiting fills nothing.
- A plant earns credit only for bare months, and for each of them once.
- A plant is ranked for a bed, asked for or accepted only if it suits both the light and the soil.
- A plant that fills more bare months is never ranked below one that fills fewer.

### Requests
- Only the giver can accept or decline a request.
- A request is never accepted for more plants than remain, or for more than were asked for.
- No request is accepted while its asker is disabled.
- The plants that remain are those offered, less those that were accepted and not canceled.
- Plants only go back on offer when their request is canceled.
- Nobody asks in my name, for someone else's bed, or for their own plant.
- Once anyone has asked for a plant, its description can't change. So I get what I asked for, and no edit of a giver's redraws my strip.
- A request never goes back a step, and none is erased. What was asked, when, and for what credit never changes.

### Mail
- No mail has the text of a message.
- Nobody who has turned mail off is sent any about requests.
- What one member does sends any one other member at most 20 mails about requests in a calendar day, by UTC.

## Other rules that a user would notice
- Invited and disabled members hold their names. Withdrawing an invitation frees its name, and so does sending it again under another.
- Members who already share a name keep it, and so does anyone who was already named "Admin". An invitation can always be sent again under its own name.
- A name that's taken is refused at both steps of joining, and the first step doesn't hold it. So a visitor can tell whether a name is taken, though not by which address.
- A member may have 500 offers that aren't withdrawn, counting those with no plants left.
- A giver may change an offer's note at any time until they withdraw it, since collection times change. Those who have asked aren't told.
- Of two plants that fill as many months, the one that was offered first is ranked first.
- A bed's ranking leaves out its owner's offers, and those that are withdrawn or have none left.
- A member may ask for a plant that suits their bed and fills nothing. It earns no credit, and is listed apart from the ranking.
- A giver sees a request's credit from the time of asking, and never a live figure. The words say so, as in "3 bare months when they asked", also when it was none.
- A giver may accept for fewer plants than were asked for.
- An accepted plant still counts after its bed stops suiting it. It stays on the strip with a warning, until its request is canceled or it's marked lost.
- A bed has at most one waiting request for each offer.
- Waiting requests reserve nothing. They go on waiting when the last plant goes, since it may come back.
- Either person can cancel an accepted request until the asker marks it collected. The plants go back on offer, and their months leave the strip.
- If a collected plant dies, its owner can mark it lost. Its months are bare again. The giver isn't told, and their count stays as it was.
- Withdrawing an offer is final. It closes the waiting requests, and the accepted ones stand. If over 500 are waiting, the rest close just afterwards, and can't be accepted meanwhile.
- Changing a bed's light or soil cancels its waiting requests for plants that no longer suit it.
- A bed can't be deleted while one of its requests is waiting, or is accepted and not yet collected.
- Disabling a member withdraws their offers. Their other requests stand, and the other person keeps every move but accepting.
- Wherever the other person sees a disabled member's waiting or accepted request, including under a bed's strip, it says "Bo is no longer a member." A settled one doesn't. Enabling the member lifts that, and their waiting requests can be accepted again.
- A bed's screen names the fewest offers that would together fill all the months that any could, if that takes more than one.
- Each person is mailed when the other makes or moves a request. The message that goes with asking has no mail of its own.
- Every other message is mailed, unless its reader was already mailed about a message in that request and hasn't opened the request since. Mail about a move doesn't count as that, and nor does mail that was dropped, as when they had mail turned off.
- Mail over the day's limit is dropped, and isn't sent later, even if it's about a message. The action still succeeds and shows in the app. A mail counts on the day of the action, even if the relay is down until the next.
- Mail that an offer has gone counts against whoever withdrew it or disabled its giver. They aren't mailed about it themselves.
- The counts in the top bar are of requests with something unread, and of waiting ones that the giver still has plants for, unless the asker is disabled.
