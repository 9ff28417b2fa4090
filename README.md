# Fill the Bare Months

A gardening club's plant exchange. Members describe their flower beds and offer their spare plants. Each bed is drawn as a year strip, above the offers that suit it, ranked by the bare months that they'd fill. When a giver accepts a request, the plant joins the strip and the ranking changes. If a request that's still waiting would now fill more or fewer months, its asker is told so beside it. The two people in a request arrange the handover in private messages, and are mailed when there's news.

If nothing on offer fills a month, the bed's owner can post a wanted notice. The Wanted screen shows givers what the club needs, and the poster is mailed when an offer starts to match.

[SPEC.md](SPEC.md) is the brief, and [NOTES.md](NOTES.md) has the rules.

## Starting it
It's written in Stet. Its tests and `stet run --watch` need Node 22.15 or later.

    stet run --watch    # serves it at http://127.0.0.1:8081, and prints the mail, with your code to join
    stet prove          # proves the claims
    stet test           # runs the tests
    stet accept         # records the saved types, after they change
    stet release        # writes a release of the server, with the page in it, to out/

Anyone can join, unless share/joining.stet says otherwise, but not under a name that's taken. Letters that merely look alike aren't caught, so "Аnn" with a Cyrillic А can join beside "Ann". Nor is a name that's typed backwards and turned round by a text direction mark. Capitals are paired by Unicode's default rules, which don't pair the Turkish ı with I.

In a calendar day, by UTC, a member may send 200 messages, make 100 requests, add 100 beds and add 1,000 offers. Many accounts, or many days, can still add up and fill the site, since nothing erases a message, a request or an offer.

Staff invite and disable members, and can withdraw an offer or take down a notice. Admins also give roles, and can demote or disable each other.

## What's proved, and what's only tested
**Proved of every change that a call makes to the data,** and checked again as it's saved (src/rules.stet):
- Only the giver accepts or declines a request, and only the asker marks it collected or lost.
- No request is accepted while its asker's account is disabled.
- An offer's count of promised plants is the sum of those that were accepted and not canceled. Plants only go back on offer when their request is canceled.
- A member asks only from their own account, for their own bed, and for someone else's plant that suits its light and its soil.
- A request only moves forward, and is never erased. What was asked, when, and for what credit never changes. Only its two people move it, unless it closes because the offer was withdrawn.
- Only its owner changes a bed. Only its giver edits an offer, though staff may withdraw it, and a withdrawn offer never comes back.
- A plant that's been asked for keeps its name, lights, soils, months and picture. The offer's note can still change.
- Nobody adds an offer when they have 500 that aren't withdrawn, or posts a notice when they have 20 up.
- A member's count for the day, of messages, requests, beds or offers, never goes over its limit and never goes down. Nobody else changes it. That it counts just what they add is checked on every change (see below).
- Nobody forges, rewrites or erases a message.
- Nobody is given a name that someone else has, apart from "Admin", which the admins from the settings share (see the checks below). Which names count as the same is only tested, and so is that a free name is allowed.
- A wanted notice is for its poster's own bed, and has that bed's light and soil and only its bare months. That stays true when the bed is edited or deleted, or a plant is accepted for it.
- Only its poster changes a notice, and only they or staff take it down. The one exception is a giver who accepts a request for its bed. That takes the plant's months off the notice, which comes down if none are left.

Some of these rules rest on a search that's only tested: finding whether a plant has been asked for, finding who already has a name, and counting a member's offers or notices. Who counts as staff is only tested too.

A rule that allowed too much would be proved too, so src/state.tests breaks each one, and tries every move as the asker, the giver and an admin.

**Proved of the server's replies,** from the saved rows (src/brief.stet):
- A bed's screen opens for its owner, and nobody else. A month is bare just when neither the bed nor any plant that's been accepted or collected for that bed flowers in it. That holds of each bed in the list of beds too, though it's only tested that the list has them all.
- Its ranking has every offer that suits both the light and the soil, is someone else's, isn't withdrawn and has plants left. It has each once, and no other. Each earns credit for just the bare months in which it flowers. Those with more come first. That the older offer wins a tie is only tested.
- Asking succeeds exactly when the bed is the member's, the offer would be in its ranking, the plant is still as they saw it, enough remain, that bed isn't already waiting for it, and their count of requests for the day is under 100. The credit that's saved with the request is only tested.
- Sending a message succeeds exactly when the member is one of the request's two people and their count for the day is under 200. Adding a bed succeeds exactly when that count is under 100, and adding an offer when it's under 1,000 and they have fewer than 500 standing. The refusals' words, and which comes first, are only tested.
- Accepting succeeds exactly when the caller is the giver, the request is waiting, its asker isn't disabled, the offer stands, and the number is no more than was asked for and no more than remain. It grants that number.
- Only its asker gets a request's "Would now fill" number. They get it just when the request is waiting, and the number of bare months that its plant would fill differs from the credit that was saved with it. The number is how many it would fill now, and agrees with the bed's ranking. That holds in a list of requests, on a request's screen and under a strip. The line's words, which requests go last, and that a list leaves none out, are only tested.
- Posting a notice succeeds exactly when the bed is the member's, has no notice and is bare in each chosen month, and they have fewer than 20. Changing one succeeds exactly when it's theirs and each chosen month is bare. Both save just the months and the note that were chosen. Which month a refusal names is only tested.
- Editing a bed, canceling a request or marking a plant lost never puts a month back on a notice, or brings a notice back. It's only tested that nothing else does unless the poster chooses it, and that editing a bed takes off no more than it should.

**Proved about privacy** (src/privacy.stet, src/access.stet):
- Nothing of someone else's bed (its name, light, soil or months) shows in a bed's screen, the list of plants, a plant's screen, a list of requests, a request's screen or the top bar's counts. Nor does it in the reply to accepting or moving a request, even a refusal. The exception is what was saved with a request when it was made, such as the credit that its giver is shown. That the bed's other plants and requests stay hidden is only tested.
- Whether someone else's plant was lost makes no difference to a request's screen, or to the reply to accepting or moving a request. A list of requests has nobody else's, and never shows a giver one as lost.
- The Wanted screen tells nothing of a bed or a request beyond what's saved in the notices. That a notice itself never gives away the bed's name, or a month that wasn't chosen, is only tested.
- The functions that open a bed, a request or its messages refuse anyone else. The compiler checks that the server's replies have no other way to read a bed or a message. It doesn't check that for requests.
- The other calls aren't covered, and nor is what a change goes on to save or mail. Those are tested, by playing a scene with and without a secret and comparing all that an outsider is sent. The outsiders include a giver who holds a request for the bed. Nothing checks how long a reply takes.

**Proved of mail** (src/notices.stet, src/matches.stet):
- Just before a mail about a request or a wanted notice is sent, the server has found that its reader hasn't turned mail off. The compiler checks that the code which sends it can't open a saved message or a bed.
- No mail about a wanted notice is queued for the member who acted, or for someone who is recorded as mailed about that offer. Nor is one queued once the day's recorded count from that member to that reader has reached 5.

The rest is only tested: which mail is queued, what it says, that it's sent and goes to the right address, the keeping of those records, that a mail which was given up on holds back no later one, and the limit of 20 a day about requests.

**Where the proofs stop.** They take Stet's word for the store, and for who is signed in or disabled. They say nothing of a call that panics, as one would if a request's offer were missing, and they end at the server's reply. A call that's proved to succeed can still be refused as it's saved, by a full store or by one of the checks below.

**Checked on every change, but not proved:** no offer has more promised than its quantity, a plant still suits the bed when it's accepted, only staff set someone else's name, only an admin from the settings is given the name "Admin", a disabled member has no notice up, a member's counts for the day rise by just what they add, nobody's own doing is marked as unread for them, and no change closes more than 500 requests. A request's history has only its two people's messages, and never says that a plant was lost.

**Only tested:** everything else, including all that the page shows, what a visitor may call, who sees email addresses, the shortlist of fewest plants, the order of the notices, what each suggests and which offers it shows as matching, and who is shown as no longer a member. So is the settling of requests when a bed is changed or deleted, or an offer is withdrawn. Three members play generated steps against a plain model of the club (src/model.tests), and every strip, ranking, list of requests with its lines, notice and mail about a notice is compared with it. Every member's mail about requests is compared with a second model (src/inboxes.tests). Other tests have several members act at once, with screens that are out of date, lost replies and crashes. src/dropped_mail.tests makes the server give up on mail in eight ways. Two scripts flood the built server with offers, notices, messages and requests, and a third reads the forms' pixels in Chromium with forced colors.

`stet test` notes that no call to `requests.move` worked with `to` as accepted or closed. It's proved that none can. It may also note that some months never worked for `wanted.post`, though the set-up posts all twelve.

The guide that fills in common plants assumes a mild northern climate, and hasn't been checked against a reference. The form asks givers to check what it fills in.

## Finding your way
- share/ has the garden's vocabulary, which both sides use.
- src/ is the server. Start with state.stet for the data, rules.stet for its rules, and access.stet for who may see and do what. Wanted notices are in wanted.stet and their mail is in matches.stet, while notices.stet is the mail about requests. The daily limits are used up in allowances.stet. The .tests files beside them test the page too.
- test/ has scripts that run the built server. The one in slow/ takes minutes, so run it by hand.
- site/ is the page, which starts in site/src/app.stet.
- package.stet limits what the server and the page can reach.

The page uses Stet's look, data table, dialogs, toasts, tooltips, combobox, avatars and icons. A bed's ranking is a list and not a data table, since it has one order, and its months have to line up under the strip. The Wanted screen is cards, since it has one order too, and each notice holds lists of its own. It has no uploads, since each plant is drawn from its color and shape, so that it can grow on the strip. Months, lights and soils are tiles and not a MultiSelect, so that all the choices show at once.

## Putting it online
Stet's pages are experimental, and `stet doc KNOWN.pages` lists their known bugs.

For a hosting service, run `stet release --verify --target x86_64-linux-gnu` and then `stet deploy docker`, which adds a Dockerfile and out/backup. Ship everything in out/, and give it these settings. `stet doc DEPLOY BACKUPS` has the rest.
- HOST=0.0.0.0 serves other machines, and PORT is 8080 by default. HOSTS lists the names that people call it by, separated by commas, such as notes.example.com or a router's nas.lan or nas.fritz.box. The server refuses any other, apart from an address or a local name such as localhost.
- STET_BEHIND_PROXY=https says that a proxy in front of it handles TLS. With no proxy, as on a local network, set it to `none`. Passwords and cookies then travel unencrypted.
- DATA is the folder that it saves in, which has to be on a disk that lasts. After the first start, set DATA_THERE=1, so that it won't start empty if that disk is missing. Back it up with `out/backup --from FOLDER --to NEW_FOLDER`, and never with cp.
- ADMIN_EMAIL and ADMIN_PASSWORD add an admin. Use an address that's yours, since its mail can reset the password. If no admin can sign in, a new address adds another.
- SMTP is the mail relay's HOST:PORT, and SMTP_LOGIN is user:password@HOST if it needs a login. MAIL_FROM is the sender's address, and SITE_URL is where a mail's links lead. The server starts without these, but nobody can join until they're set. To print the mail instead, set SMTP=log. A mail can arrive twice if the server is killed while sending it, and the repeat isn't counted toward the day's limit. The log says "gave up on a mail", and why, when one about a request or a notice is dropped for good.
