# Wells in Pairs

Wells in Pairs is a recruiting book for a study of sinking ground in Jakarta. The study compares water levels in pairs of wells, one deep and one shallow, in the same neighborhood. Both owners have to agree, and this web app keeps track of who has been asked, what they said and whom to visit next.

Three kinds of people sign in to it:
- **Field workers** list owners, visit them and record their answers.
- **The study lead** says how many pairs each neighborhood needs and how far apart their wells may be. A lead also confirms pairs, hands owners from one worker to another, and invites the team.
- **Researchers** follow progress and download the pairs. They see wells by their codes, with no names, addresses or positions.

SPEC.md is the owner's brief, and NOTES.md has the rest of the rules.

## Making your first pair
You need Stet, and Node 22.15 or later. Start the server from this folder:

    ADMIN_EMAIL=you@example.com ADMIN_PASSWORD='a long password' stet run --watch

Those two settings make you the first study lead. The server also starts without them, but nobody can sign in until it has had them once.

1. Open http://127.0.0.1:8081, and sign in with that address and password.
2. Press **Add neighborhood**. Name it Pluit, choose North Jakarta, enter 1 for the pairs needed, and press **Save**.
3. Go to **Visits**, and press **List an owner**. Choose Pluit, and enter Ani, Shallow, 12 meters and the address Gang Tuna 7. Press **Add to the book**.
4. List a second owner in the same way: Hotel, Deep, 150 meters, at Jl. Pluit Raya 12.
5. Go back to **Visits**. Press **Record visit** on Ani's card, choose Agreed, and press **Save**. Ani is now shown as waiting, and Hotel is under "Could complete a pair".
6. Record Hotel's yes in the same way.
7. Go to **Pairs**, and press **Confirm pair**. **Progress** now says "1 of 1".
8. On **Pairs**, press **Download all**.

You get well-pairs.csv, which begins with a byte order mark so that Excel reads it properly. If today is March 1, 2027 in Jakarta, it has these two lines:

    Neighborhood,City,Shallow well,Shallow meters,Deep well,Deep meters,Confirmed
    Pluit,North Jakarta,W-001,12,W-002,150,2027-03-01

To bring in other people, invite them under **Team**. When it's started in this way, the server prints their links in place of mailing them.

## What's proved and what's only tested
The proofs are about the server, and go by the answers that are in the book. They trust Stet's store and its sign-in, and don't rule out a crash or a full disk. **Everything on the page is only tested,** and so is whether a figure that's proved right reaches the screen or the sheet unchanged.

### The rules in SPEC.md
- **Pairs.** It's proved that no well is in two pairs, and that every pair is a deep well and a shallow one in one neighborhood, with a yes from both owners. Only a lead confirms a pair, or sets how many are needed.
- **Withdrawals.** It's proved that no pair uses a well after its owner withdraws. Its partner loses only the pair, and no other well changes.
- **Addresses.** It's proved that a saved address, position or history is only ever opened for a lead or the assigned field worker. What anyone else gets from the twelve queries in src/privacy.stet doesn't depend on those, apart from the position's square of about 110 m. That leaves out the list of visits, the reply to a save, how long a reply takes and any copy that a save might make. So tests also change each secret, and compare what outsiders get from every route.
- **Visits.** It's proved that a user's list has everyone who has yet to answer and is theirs to visit, and nobody else. A visit counts as completing a pair exactly when a yes would add a needed one, and all such visits come first. For that, an owner with no position counts as near every well that has one. Which of the visits are spares or are due is only tested.
- **Waiting.** It's proved that a willing, unpaired owner with no counterpart is marked as waiting, and that no two who could pair are both waiting. That the list beside the visits is complete is only tested.

### Other things that are proved
- No pair is confirmed beyond the greatest distance, or with a well that has a twin (see Limits) or whose meters and kind disagree. A confirmation pairs the two wells that it names, and changes no other. Only a withdrawal or a lead ends a pair.
- A field worker changes only their own owners, apart from freeing a partner. While an owner's answer is yes, only a lead changes their name or address, or changes or clears their position.
- A handover moves just the chosen owners. A correction never changes an owner's worker, answer or pair.
- An answer only changes at a visit, which adds a line to the history. The answer is then the one that was recorded, except that an owner who refuses after withdrawing stays withdrawn. No line is changed, or removed while its well is in the book.
- A visit is dated from 0 to 14 days before it's saved. An owner's no can be recorded for any of those days, by their worker or a lead, from an up-to-date entry and with no day to come back.
- The no from which an owner's present answer dates isn't undone by a visit of an earlier day. An older visit with no new answer leaves the day to come back alone. Finding the last visit, and any other no in the history, is only tested.
- A neighborhood's counts are those of its wells. No well, neighborhood or confirmed pair is left out of its list.
- Each suggestion is of two willing, unpaired neighbors, deep and shallow, and no well is in two. With no greatest distance, nobody waits behind an unpaired neighbor of their kind who agreed on a later day.
- A well's square is that of its position, and a distance is the straight line between two squares, to the nearest 10 m. The lists of twins are empty for anyone but a lead.

### Checked on every call
- With a greatest distance, each suggestion is within it, and no other choice would make more pairs. That check is proved right, and if it failed, the screen would show an error. That it passes is only tested, as is the choice of the earliest yeses and the nearest counterparts.
- Nobody is given a colleague's name, and no invitation stays open after its sender stops being a lead. These two are checked at each save, and aren't proved.

### Only tested
Take any other rule as only tested. These matter most:
- A well's square isn't sent to others. With no greatest distance, nothing that an outsider gets depends on a position at all.
- No reply gives a researcher an owner's name, and repeating a correction doesn't bring back an address that's now hidden.
- A listing or a correction saves what was typed, and a good confirmation or visit goes through.
- The right names and addresses count as the same, a lead is shown the right twins, and dates are Jakarta's.
- Only leads manage accounts, and books that earlier releases saved still open.
- The book stays right through races, out-of-date screens, lost replies and crashes. It's tried with 2,000 wells, with 1,000 in one neighborhood that has a greatest distance, and with a history of 40,000 visits.

## Limits
- **An answer goes by the visits that are saved,** and may not be the last that the owner gave. A no stands though a yes of a later day was saved before it, and a yes stands though a later visit found them thinking it over. Within a day, the visit that's saved last counts.
- **Another spelling of a name isn't caught.** Whoever lists an owner is shown similar names in that neighborhood, but "Haji" doesn't match "H.".
- **A well that's listed twice isn't always caught.** Two entries with the same neighborhood, kind and address are twins, and the lead can't pair either until that's settled. But "Jalan" doesn't match "Jl.", an added RT/RW makes another address, and twins aren't looked for across neighborhoods.
- **Such a well can be in two pairs.** So can one whose entries were paired before their addresses matched, or by an older release, though the lead then sees a mark on both. A withdrawal has to be recorded on each entry.
- **A well that can't be confirmed still counts** in suggestions, waiting and visits, if it's a twin or its meters that stop it.
- **A field worker could find the square of a colleague's owner by trial,** where there's a greatest distance. Everyone can see which wells fit, so they could move an owner of their own about. They can find nothing finer.
- **Positions are taken on trust.** "Use my location" only takes one that the phone says is accurate to 100 m, but nothing checks that figure, or a position that's typed.
- **A history shows people's present names,** and not the ones that they had when they saved each line.
- **Saving needs a connection,** and an open form keeps its typing until there is one. An owner's form also keeps it on the device, until a sign-out at the latest. That includes an unsaved address, position or phone number, and the saved text that a correction replaces.
- **The data folder and its backups aren't encrypted.** They hold owners' addresses and positions, and may still hold those of removed entries.
- **Without TLS, passwords and cookies travel unencrypted,** and phones refuse "Use my location".
- **An earlier release may refuse a folder that a later one has saved in.** It always does once that has a position, a greatest distance or a visit that was saved on a later day.
- **Stet's pages are experimental.**

## Putting it online
For a hosting service, run `stet release --verify --target x86_64-linux-gnu` and then `stet deploy docker`, which adds a Dockerfile and out/backup. Ship everything in out/, and give it these settings. `stet doc DEPLOY BACKUPS` has the rest.
- HOST=0.0.0.0 serves other machines, and PORT is 8080 by default. HOSTS lists the names that people call it by, separated by commas, such as notes.example.com or a router's nas.lan or nas.fritz.box. The server refuses any other, apart from an address or a local name such as localhost.
- STET_BEHIND_PROXY=https says that a proxy in front of it handles TLS. With no proxy, as on a local network, set it to `none`, and see Limits.
- DATA is the folder that it saves in, which has to be on a disk that lasts. After the first start, set DATA_THERE=1, so that it won't start empty if that disk is missing. Back it up with `out/backup --from FOLDER --to NEW_FOLDER`, and never with cp. Do that before each upgrade too.
- ADMIN_EMAIL and ADMIN_PASSWORD add a study lead. Use an address that's yours, since its mail can reset the password. If no lead can sign in, a new address adds another.
- SMTP is the mail relay's HOST:PORT, and SMTP_LOGIN is user:password@HOST if it needs a login. MAIL_FROM is the sender's address, and SITE_URL is where a mail's links lead.

## Working on the code
src/ is the server, site/ is the page, and share/ is for both. Start at src/rows.stet for the data, src/state_rules.stet for its rules, and src/access.stet for who sees what. share/tally.stet works out what a visit is worth, src/older_visits.stet what a late one may change, and src/nearest.stet the suggestions by distance. AGENTS.md says what to watch out for.

`stet prove` and `stet test --scripts` check it all. They need Node and Chromium, and the scripts need Python 3.9. slow/long_history.sh takes over a minute, so run it by hand, after `stet build`.

The page uses Stet's look, data tables, dialogs, drafts, menus, toasts, avatars and icons. It leaves out the combobox, since a study has few enough neighborhoods and workers for a phone's own picker. It leaves out tabs too, so that the groups of visits read as one list in order.
