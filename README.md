# Fill the Bare Months

A gardening club's plant exchange. Members describe their flower beds and offer their spare plants. Each bed is drawn as a year strip, above the offers that suit it, ranked by the bare months that they'd fill. When a giver accepts a request, the plant joins the strip and the ranking changes. The two then arrange the handover in private messages, and are mailed when there's news.

[SPEC.md](SPEC.md) is the brief, and [NOTES.md](NOTES.md) has the rules and the open questions.

## Starting it
It's written in Stet. Its tests and `stet run --watch` need Node 22.15 or later.

    stet run --watch    # serves it at http://127.0.0.1:8081, and prints the mail, with your code to join
    stet prove          # proves the claims
    stet test           # runs the tests
    stet accept         # records the saved types, after they change
    stet release        # writes a release of the server, with the page in it, to out/

Anyone can join, unless share/joining.stet says otherwise. Staff invite and disable members, and can withdraw an offer. Admins also give roles, and can demote or disable each other.

## What's proved, and what's only tested
**Proved for every mutation,** and checked again as each change is saved (src/rules.stet):
- Only the giver accepts or declines a request.
- An offer's count of promised plants is the sum of what its requests take.
- A member asks only in their own name, for their own bed, and for someone else's plant that suits its light and its soil.
- A request only moves forward. Only its two people move it, unless it closes because the offer was withdrawn.
- Only its owner changes a bed. Only its giver edits an offer, though staff may withdraw it. A plant that's been asked for keeps its description.

**Proved of the functions that decide:**
- A request is accepted exactly when it's waiting, the offer stands, and the number is no more than was asked for and no more than remain (src/exchange.stet).
- Given a bed, its accepted plants and some offers, the ranking has just those that suit both the light and the soil. Each earns credit for just the bare months in which it flowers, and those with more come first (share/credit.stet, src/ranking.stet). Finding the accepted plants and the open offers is only tested, as is the order of ties.
- The functions that open a bed, a request or its messages refuse anyone else (src/access.stet). The compiler checks that a query has no other way into a bed or a message. That no reply gives one away is only tested.

**Checked on every change, but not proved:** no offer has more promised than its quantity, a plant still suits the bed when it's accepted, and nobody forges or rewrites a message.

**Only tested:** everything else, including all that the page shows, the shortlist of fewest plants, and the mail. The tests have several members act at once, with screens that are out of date, lost replies and crashes.

The guide that fills in common plants assumes a mild northern climate, and hasn't been checked against a reference. The form asks givers to check what it fills in.

## Finding your way
- share/ has the garden's vocabulary, which both sides use.
- src/ is the server. Start with state.stet for the data, rules.stet for its rules, and access.stet for who may see and do what. The .tests files beside them test the page too.
- site/ is the page, which starts in site/src/app.stet.
- package.stet limits what the server and the page can reach.

The page uses Stet's look, data table, dialogs, toasts, tooltips, combobox, avatars and icons. A bed's ranking is a list and not a data table, since it has one order, and its months have to line up under the strip. It has no uploads, since each plant is drawn from its color and shape, so that it can grow on the strip. Months, lights and soils are tiles and not a MultiSelect, so that all the choices show at once.

## Putting it online
Stet's pages are experimental, and `stet doc KNOWN.pages` lists their known bugs.

For a hosting service, run `stet release --verify --target x86_64-linux-gnu` and then `stet deploy docker`, which adds a Dockerfile and out/backup. Ship everything in out/, and give it these settings. `stet doc DEPLOY BACKUPS` has the rest.
- HOST=0.0.0.0 serves other machines, and PORT is 8080 by default. HOSTS lists the names that people call it by, separated by commas, such as notes.example.com or a router's nas.lan or nas.fritz.box. The server refuses any other, apart from an address or a local name such as localhost.
- STET_BEHIND_PROXY=https says that a proxy in front of it handles TLS. With no proxy, as on a local network, set it to `none`. Passwords and cookies then travel unencrypted.
- DATA is the folder that it saves in, which has to be on a disk that lasts. After the first start, set DATA_THERE=1, so that it won't start empty if that disk is missing. Back it up with `out/backup --from FOLDER --to NEW_FOLDER`, and never with cp.
- ADMIN_EMAIL and ADMIN_PASSWORD add an admin. Use an address that's yours, since its mail can reset the password. If no admin can sign in, a new address adds another.
- SMTP is the mail relay's HOST:PORT, and SMTP_LOGIN is user:password@HOST if it needs a login. MAIL_FROM is the sender's address, and SITE_URL is where a mail's links lead. The server starts without these, but nobody can join until they're set. To print the mail instead, set SMTP=log.
