# Wells in Pairs

A recruiting book for a study of land subsidence in Jakarta, which needs pairs of wells: one deep and one shallow, in the same neighborhood.

- **Field workers** list owners and record their answers, up to 14 days after a visit. The visits that could complete a pair come first, and willing owners who have no counterpart are marked as waiting.
- **The study lead** sets how many pairs each neighborhood needs and how far apart their wells may be, confirms pairs, hands owners from one worker to another, and invites the team.
- **Researchers** follow progress and download the pairs, by well code, with no names, addresses or positions.

Whoever lists an owner is shown the entries in that neighborhood that have the same name or a similar one. Capitals, spaces, full stops and commas make no difference, but **another spelling isn't caught,** such as "Haji" for "H.".

If two entries have the same neighborhood, kind and address, the lead is told that the well may be listed twice, and can't pair either until that's settled. Capitals, spaces, full stops and commas make no difference, but **an address that's written another way isn't caught,** such as "Jalan" for "Jl.", or with its RT/RW added. **Twins aren't looked for across neighborhoods.**

An owner's history says who saved each line. **It shows people's present names,** and not the ones that they had then.

An entry may have a position, which is as private as its address. Distances go by squares of about 110 m, and only leads see them. Where a neighborhood has a greatest distance, everyone can see which wells fit, so **a field worker could find the square of a colleague's owner by trial,** by moving an owner of their own about. They can find nothing finer.

"Use my location" only takes a location that the phone says is accurate to 100 m. **The phone's figure and a typed position are taken on trust.**

NOTES.md has the rules.

## Starting it

    ADMIN_EMAIL=you@example.com ADMIN_PASSWORD='a long password' stet run --watch

Open http://127.0.0.1:8081 and sign in with those, as the first study lead. Add a neighborhood under Progress, and invite people under Team. Their links are printed in place of being mailed. The server also starts with no settings, but nobody can sign in until it has had those two once. Any lead can demote or disable another, which ends that lead's open invitations.

`stet prove` and `stet test --scripts` check it. They and `--watch` need Node 22.15 or later, and the scripts need Python 3.9 and Chromium. slow/long_history.sh takes over a minute, so it's run by hand, after `stet build`.

## What's proved
The proofs are about the server, and go by the answers that are in the book. They trust Stet's store and its sign-in, and don't rule out a crash or a full disk. Three gaps run through all that follows:
- **An owner's answer goes by the visits that are saved,** and may not be the last that they gave. A no stands though a yes of a later day was saved before it, and a yes stands though a later visit found them thinking it over. Within a day, the visit that's saved last counts.
- **A well is an entry.** One that's listed under two different addresses, or in two neighborhoods, can be in two pairs. So can one whose entries were paired before their addresses matched, or by an older release, though the lead then sees a mark on both. A withdrawal has to be recorded on each entry.
- **The way to the screen is only tested.** Where a count, a mark, a suggestion or a line of history is proved right, only tests show that it reaches the screen or the sheet unchanged.

**Every change to the book** (src/state_rules.stet). These are also checked as each change is saved.
- No well is in two pairs. Every pair is a deep well and a shallow one in one neighborhood, and both owners' answers are yes.
- Only a lead confirms a pair, or adds, edits or removes a neighborhood. A pair only ends by a withdrawal, or by a lead's change.
- No pair is confirmed with a well that has a twin, which is another entry with the same neighborhood, kind and address. Which spellings count as the same address is only tested.
- Where there's a greatest distance, no pair is confirmed unless both wells have positions and their squares are within it.
- The square that's saved for a well is that of its position.
- No well is listed, given a new kind or new meters, or put in a new pair while its kind and its meters disagree. Shallow is up to 40 m.
- A field worker changes only their own owners' entries and addresses, apart from freeing a partner, and can't hand one over or remove one.
- While an owner's answer is yes, only a lead changes their name or address, or changes or clears their position.
- An owner is listed with no answer. Their answer and its date only change when a visit is counted and their history gains a line.
- Only an owner whose answer is yes can withdraw.
- A refusal or a withdrawal isn't undone by a visit of an earlier day. That's proved of the no from which the owner's present answer dates. It's only tested of a no that they repeated, and of one that another answer has been saved over.
- No line of a history is changed, or removed while its well is in the book.
- Every well is in a neighborhood of the study, and no neighborhood that has wells is removed.
- Every well has an address. Each address and each line of a history is saved under its own well, and is removed with it.
- Only a lead names or renames another member of the team.

Two more rules are checked as each change is saved, but aren't proved: nobody is given a colleague's name, and no invitation stays open after its sender stops being a lead.

**Confirming, handing over and correcting** (src/pairs.stet, src/pairing.stet, src/twins.stet, src/assignments.stet and src/owners.stet)
- A confirmation that's saved pairs the two wells that it names, and changes no other.
- The checks on a new pair pass any two willing, unpaired neighbors of different kinds, unless one has a twin, has meters that disagree, or isn't known to be within the greatest distance. That the confirmation then goes through is only tested.
- A handover that's saved gives the chosen owners to the chosen worker, and hands over nobody else.
- A correction never hands an owner over, changes an answer, or makes or ends a pair.
- It's only tested that a listing or a correction saves what was typed, and that dissolving a pair or removing an entry touches no other well.

**Answers and withdrawals** (src/visits.stet)
- After a visit is saved, the owner counts as having agreed, refused or withdrawn if, and only if, that's what was recorded, except that one who refuses after withdrawing stays withdrawn. A new answer dates from the day of the visit, and a repeated one keeps its date.
- No visit is dated after the day when it's saved, or more than 14 days before it. No day within that range is refused as outside it.
- An older visit that gives no new answer leaves the day to come back alone, and any other visit sets it to the one that was given. Finding the last visit, which decides whether one is older, is only tested.
- A visit adds one line to the owner's history, with its outcome, its day, its note, who saved it and when. A listing, a confirmation, a dissolution and a partner's withdrawal each save the right line too. The lines of a correction and a handover are only tested.
- An owner's no can always be recorded, for any day in that range: as a withdrawal if their answer is yes, and otherwise as a refusal. Their field worker or a lead has to record it from an up-to-date entry, with no day to come back. That the page does so, and that a change to the pair doesn't put an entry out of date, are only tested. So is that any other outcome is accepted when it should be.
- After a withdrawal, no pair uses that well. Its partner loses only the pair, and no other well changes.

**Squares and distances** (share/positions.stet)
- A square is a position with the digits after the third decimal dropped. A distance is the straight line between two squares, to the nearest 10 m. Reading and rounding a typed position are only tested.

**Waiting and suggestions** (src/survey.stet, src/matching.stet and their claims). Here and under Visits, a well counts even if a twin or its meters would stop the lead from confirming it.
- A neighborhood's counts of pairs, of willing owners who are unpaired, and of undecided owners are those of its wells in the book, each counted once.
- Each suggestion is of two willing, unpaired neighbors, one deep and one shallow, and no well is in two.
- A willing, unpaired owner with no counterpart is always marked as waiting, and no two who could pair are both waiting.
- With no greatest distance, owners of each kind stand in line by the day of their yes, and within a day by when it was saved. The two lines are matched from the front, and those who are left over are the ones who wait. So nobody waits behind an unpaired neighbor of their kind whose yes has a later day.
- With a greatest distance, those who wait are the willing, unpaired owners who are in no suggestion. The suggestions are checked on every call: each is within the distance, and no other choice would make more pairs. The check is proved right, and if it failed, the screen would show an error. That it passes, that earlier yeses go first, and that each gets the nearest counterpart are only tested, against a model that tries every arrangement.
- That the list of waiting owners is complete, and that an owner is offered the right counterparts, are only tested.

**Lists**
- No well is left out of the list of owners, or of its neighborhood's. No neighborhood is left out of Progress.
- No confirmed pair is left out of the study's list of pairs, or of its neighborhood's, whatever the target. That those lists have no others is only tested.

**Visits** (src/rounds.stet)
- A user's list of visits has everyone who has yet to answer and is theirs to visit, and nobody else. Each has that owner's own address and position.
- A visit counts as completing a pair exactly when a yes would add a needed one, and all such visits come first. With a greatest distance, that covers every way of rearranging the suggestions, and an undecided owner with no position counts as near every well that has one.
- Spares come last. Within each group, return visits that are due come first, and later ones last. Only the sorting is proved here, and working out which visits are spares, and which are due, is only tested.

**Secrets** (src/access.stet and src/privacy.stet)
- A saved address, position or history is only ever opened for a lead or the assigned field worker, even by the checks on a save. Nobody else's correction is accepted.
- Nothing that anyone else gets from the twelve queries in src/privacy.stet depends on an owner's address, phone, directions or history, or on where they are within their square. That leaves out the list of visits, the reply to a save, how long a reply takes, and any copy that a save might make elsewhere.
- **No proof keeps a well's square secret.** That it isn't sent to others is only tested. It's proved that a pair's distance and "Too far apart" are only worked out for a lead, and "Needs a position" only for a lead or the assigned field worker.
- The lists of twins are empty for anyone but a lead. That a lead gets the right twins, and the marks above when they're due, is only tested.
- Researchers see no owners' names. That's proved of the summary of a well that the screens use, and only tested of the rest of each reply.

## What's only tested
- That no other route gives away an address, a position beyond its square, a note or a twin, and that none gives a researcher an owner's name. Tests change each secret and compare what outsiders get from every route.
- That with no greatest distance, nothing that an outsider gets depends on a position at all.
- That repeating a correction doesn't bring an address back after a handover, a change of role or a removal.
- That a field worker's other corrections go through, and that an older book's entries, history lines and invitations are left as they were.
- That dates and times are Jakarta's, on the screens and in the sheet, that the screens give an answer's day and the last visit's day, and that a history shows every line in order, with when it was saved and by whom.
- That a yes is also refused for a later no that's only in the history, as when the owner said it a second time or has thought it over since, and that no other late visit is refused for its order.
- The range of a day to come back, and that a card's last visit is the one of the latest day.
- The rest of the order of visits, and which answers may follow a refusal or a withdrawal.
- Who may manage accounts, which invitations end with a lead, to whom an owner may be assigned, which names count as the same, and that neighborhoods' names and wells' codes aren't used twice.
- Races, screens that are out of date, lost replies, crashes, a book of 2,000 wells, a history of 40,000 visits, and each screen's time for 1,000 wells in a neighborhood with a greatest distance.
- Everything on the page, including the warning of similar names and the limit on a phone's accuracy. It needs a connection to save, and a form that's open keeps its typing until then. An owner's form also keeps it through a reload or a closed tab, so an unsaved address, position or phone number is stored on that device, until a sign-out at the latest. So is the saved text that an unsaved correction replaces.

## The code
src/ is the server, site/ is the page, and share/ is for both. Start at src/rows.stet for the data, src/state_rules.stet for its rules, src/access.stet for who sees what, share/tally.stet for what a visit is worth, and src/nearest.stet for suggestions by distance.

The page uses Stet's look, data tables, dialogs, drafts, menus, toasts, avatars and icons. It leaves out the combobox, since a study has few enough neighborhoods and workers for a phone's own picker. It leaves out tabs too, so that the groups of visits read as one list in order.

## Putting it online
Stet's pages are experimental.

For a hosting service, run `stet release --verify --target x86_64-linux-gnu` and then `stet deploy docker`, which adds a Dockerfile and out/backup. Ship everything in out/, and give it these settings. `stet doc DEPLOY BACKUPS` has the rest.
- HOST=0.0.0.0 serves other machines, and PORT is 8080 by default. HOSTS lists the names that people call it by, separated by commas, such as notes.example.com or a router's nas.lan or nas.fritz.box. The server refuses any other, apart from an address or a local name such as localhost.
- STET_BEHIND_PROXY=https says that a proxy in front of it handles TLS. With no proxy, as on a local network, set it to `none`. Passwords and cookies then travel unencrypted, and phones refuse "Use my location".
- DATA is the folder that it saves in, which has to be on a disk that lasts. After the first start, set DATA_THERE=1, so that it won't start empty if that disk is missing. Back it up with `out/backup --from FOLDER --to NEW_FOLDER`, and never with cp. The folder and its backups hold owners' addresses and positions unencrypted, and may still hold those of removed entries.
- Back it up before an upgrade too. An earlier release may refuse a folder that a later one has saved in, and always does once that has a position, a greatest distance or a visit that was saved on a later day.
- ADMIN_EMAIL and ADMIN_PASSWORD add a study lead. Use an address that's yours, since its mail can reset the password. If no lead can sign in, a new address adds another.
- SMTP is the mail relay's HOST:PORT, and SMTP_LOGIN is user:password@HOST if it needs a login. MAIL_FROM is the sender's address, and SITE_URL is where a mail's links lead.
