# Reviews

## 2027-01-08, at 698e457

### What was tried
- **The built server, with a stand-in mail relay:** strangers and visitors, 32 accepts at once for 3 plants, restarts, odd plant and member names, invitations that meet joining, roles and disabling, ADMIN_EMAIL set to a member's address, and a relay that defers or refuses one reader.
- **The page, in scenes:** lost replies and late calls on the forms, two tabs editing a bed, a request that moves behind an open question, a request that arrives during an edit, bad quantities and bad addresses.
- **Chromium:** the longest names at 360px and 1200px, and a club of 5,000 offers and 2,000 requests, where no screen took much over 3 s.

Nothing was found wrong in the strip, the ranking, the "Would now fill" line, the counts of plants, or who may see and do what.

### Bugs, worst first
**1. A mail that was never delivered counts as sent, so the later ones are held back.**
- Input: Ann has asked for Gil's Aster. The relay is down, and Gil writes "Saturday?". It comes back 96 hours later, and 12 hours after that he writes "Or Sunday?". Ann has mail turned on, and hasn't opened the request.
- Right answer: Ann is mailed "gil wrote to you about Aster". NOTES.md says that a message is mailed unless its reader was already mailed about one, and that mail which was dropped doesn't count.
- What it did: Ann got no mail about either message. After an outage of 48 hours she did get the first.
- One refusal does the same with no outage. The relay answered `550 5.1.1` to the mail about one message, and then took mail again. The next two messages sent nothing, and mail only resumed once the reader had opened the request, which nothing had told them to do.
- Wanted notices have it too. The relay answered `550 5.1.1` to the mail that Gil's Rose matched Ann's notice for June. With the relay well again, he changed it to July and back to June. She should be mailed, since a dropped mail doesn't count as the once, but got nothing.

**2. A giver's own withdrawal comes back to them as unread news, if over 500 requests were waiting.**
- Input: 510 requests are waiting for Gil's Aster, with no messages. He withdraws it.
- Right answer: nothing is counted beside My offers, as happens with 500. The count is of requests with something unread, and nobody else has said or done anything. NOTES.md says only that the rest close just afterwards.
- What it did: the count was 10, and ten of the requests were marked unread. After a flood of about 20,000 it was 19,504, which hides any real news. The page only clears them one request at a time.

### For the owner to decide
Each of these was seen. README.md or NOTES.md names the first three.
- **A giver isn't told that a request would now fill nothing** (the open question in NOTES.md). Ann asks for Gil's Snowdrop and Christmas rose, and he accepts the rose. She is told that Snowdrop would now fill no bare months. He is still told 2 when she asked, and can give her his last one. That's the waste that the ticket set out to stop, but telling him would show him more of her bed.
- **A member can pass for the admin, or for another member.** "Аdmin" with a Cyrillic А joined, and looks just like "Admin" on a giver's screen. Members arrange handovers by message, so they might give such a person their address. "Аnn" joined beside "Ann", and so did U+202E followed by "nnA", which shows as "Ann" and turns the rest of its line backwards on My offers. A name of just U+2800 joined too, and shows as a blank.
- **A giver can change the terms after accepting.** Gil changed his offer's note from "Free" to "20 pounds each" after accepting Ann's request. She got no mail and nothing unread, and the old note is gone.
- **Anyone who joins can bury a giver's My offers.** Nothing limits a member's beds or requests. One account made 20,000 requests for one plant in 27 s, and the giver's screen then took 21 s to open. After he withdrew the offer it took 4 s, and it still lists them all, since no request is ever erased.

## 2027-01-08, second review, at bf70670
This looks where the first didn't. The code hasn't changed since, so that review's findings still stand.

### What was tried
- **Saved data:** an upgrade from the first release (with shared names, a disabled asker and a member with 510 offers), a full store, a log cut short, a data folder behind a link, and two servers on one folder.
- **Crashes:** 15 callers at random on four cores, with the server killed four times. No answered ask or accept was lost from 2,021 requests. The counts, and the strips, rankings, notices and lines of 417 beds, agreed with a separate calculation.
- **Accounts and mail:** international and oddly written addresses, control characters and mail syntax in a subject, missing mail settings, a reset link for a member who is then disabled, and a restart after the first admin is disabled.
- **Chromium:** double clicks, double taps and Enter twice on Accept, Back with a form or question open, a hidden tab, signing out, signing in as someone else, a plant that changes while it's being asked for, searching and paging All plants, widths from 320px, dark mode and high contrast.

Nothing was found wrong in the strip, the ranking, the counts of plants, or who may see what. Backups weren't tried, since this copy of Stet lacks the tool that writes out/backup.

### Bugs, worst first
**1. One member's messages can stop the whole club from saving, and staff can't clear them up.**
- Input: the server has 512 MB (`STET_MEMORY=512M`). Mal joins, asks for Gil's Aster, and sends messages of 1,000 🌸 in that request over 16 connections. About 80,000 were saved in 18 s. He goes on for another minute, with one-letter messages when the long ones are refused.
- Right answer: Mal is refused before anyone else is, or disabling him puts things right. Anyone with an email address may join, and test/flood.py says that the club has to be able to clear up after one account's flood.
- What it did: Gil couldn't accept Ann's request or offer a plant, and Ann couldn't ask, write a message or add a bed. Each got 507, "This site has no room to save that." The admin disabled Mal, and 90 s later all of those still failed, as did declining Mal's request. That request's messages wouldn't load for Gil (503).
- A restart let members save again, but the messages stay, since nothing erases one. The server started with 365 MB in use, and refuses writes at 384 MB.

**2. In high contrast mode, no form shows which light, soil or months are chosen.**
- Input: turn on forced colors, as Windows' contrast themes do (emulated in Chromium, light and dark). Edit a bed that's full sun and clay and blooms from March to August. Or open /offers/new?plant=Snowdrop, or a wanted notice's form.
- Right answer: a chosen tile looks different from the rest. The offer's form asks the giver to check what was filled in, and the notice's form publishes the months that are ticked.
- What it did: every tile looked the same, chosen or not, and the eight colors were eight empty rings. So Snowdrop's form seems to have no months. Pressing Jan unticked it, and the offer was saved as flowering in February alone, which can't be corrected once someone asks for it.

### For the owner to decide
Each of these was seen.
- **Accept can land on the wrong person.** Ann and Bo are waiting for Gil's one Aster, and he's about to press her Accept on My offers. She cancels, and Bo's row moves into its place. A press 0.1 s later gave Bo the plant and mailed him, since a request for one plant has no question to confirm. Two taps half a second apart also accepted two requests, though quicker double taps and double clicks didn't. Gil can cancel afterwards.
- **A giver isn't told that staff withdrew their offer,** if no request was waiting. Gil got no mail, and Rose just says "Withdrawn" on My offers.
- **The question before disabling a member doesn't mention their wanted notices.** It only warns of their offers, though NOTES.md says that the notices come down for good too.
- **All plants' filters are cut short on a phone.** At 375px they read "Any li…", "Any …" and "Any mo…", with no other label in sight.
- **"ışık" can join beside "Işık",** which is the same Turkish name in other capitals. README.md names this gap.
