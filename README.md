# Wells in Pairs

A recruiting book for a study of land subsidence in Jakarta, which needs pairs of wells: one deep and one shallow, in the same neighborhood.

- **Field workers** list owners and record their answers, up to 14 days after a visit. The visits that could complete a pair come first, and willing owners who have no counterpart are marked as waiting.
- **The study lead** sets how many pairs each neighborhood needs and how far apart their wells may be, confirms pairs, hands owners from one worker to another, and invites the team.
- **Researchers** follow progress and download the pairs, by well code, with no names, addresses or positions.

If two entries have the same neighborhood, kind and address, the lead is told that the well may be listed twice, and can't pair either until that's settled. Capitals, spaces, full stops and commas make no difference, but **an address that's written another way isn't caught,** such as "Jalan" for "Jl.", or with its RT/RW added.

An entry may have a position, which is as private as its address. Distances go by squares of about 110 m, and only leads see them. Where a neighborhood has a greatest distance, everyone can see which wells fit, so **a field worker could find the square of a colleague's owner by trial,** by moving an owner of their own about. They can find nothing finer.

NOTES.md has the rules, and the questions that are still open.

## Starting it

    ADMIN_EMAIL=you@example.com ADMIN_PASSWORD='a long password' stet run --watch

Open http://127.0.0.1:8081 and sign in with those, as the first study lead. Add a neighborhood under Progress, and invite people under Team. Their links are printed in place of being mailed. The server also starts with no settings, but nobody can sign in until it has had those two once. Any lead can demote or disable another, which ends that lead's open invitations.

`stet prove` and `stet test --scripts` check it. They and `--watch` need Node 22.15 or later, and the scripts need Python 3.9 and Chromium. slow/long_history.sh takes over a minute, so it's run by hand, after `stet build`.

## What's proved
These hold for every mutation, and are also checked as each change is saved (src/state_rules.stet):
- No well is in two pairs. Every pair is a deep well and a shallow one in one neighborhood, and both owners' latest answer is yes.
- Only a lead confirms a pair or changes a neighborhood. A pair only ends by a withdrawal, or by a lead's change.
- No pair is confirmed with a well that has a twin, which is another entry with the same neighborhood, kind and address. Which spellings count as the same address is only tested.
- Where there's a greatest distance, no pair is confirmed unless both wells have positions and are within it.
- A well's square is only ever saved as that of its position.
- No well is listed, given a new kind or new meters, or put in a new pair while its kind and its meters disagree. Shallow is up to 40 m.
- A field worker changes only their own owners' entries and addresses, apart from freeing a partner, and can't hand one over or remove one.
- While an owner's answer is yes, only a lead changes their name or address, or changes or clears their position.
- An owner is listed with no answer. Their answer and its date only change along with their count of visits and a new line in their history.
- Only an owner who has agreed can withdraw.
- While an owner's answer is no, a visit that's saved late can't replace it with a yes, or with thinking it over, of an earlier day.
- No line of a history is changed, or removed while its well is in the book.
- No well is put in a neighborhood that doesn't exist, and no neighborhood that has wells is removed.
- Every well has an address. Each address and each line of a history is saved under its own well, and is removed with it.
- Only a lead sets someone else's name.

Those rules go by entries, so one well that's listed under two different addresses can still be in two pairs. Two pairs that were confirmed before their wells became twins, or by an older release, stay too. Both are marked, and a withdrawal has to be recorded on each entry. That nobody is given a colleague's name, and that no invitation stays open after its sender stops being a lead, are checked as each change is saved, but aren't proved.

The rest are proved of particular functions.

**The lead's changes** (src/pairs.stet, src/assignments.stet and src/owners.stet)
- A confirmation that's saved pairs the two wells that it names, and changes no other.
- A handover that's saved gives the chosen owners to the chosen worker, and hands over nobody else.
- A correction never hands an owner over, changes an answer, or makes or ends a pair.
- That dissolving a pair, or removing an entry, touches only the wells that it names is only tested.

**Answers and withdrawals** (src/visits.stet)
- After a visit is saved, the owner counts as having agreed, refused or withdrawn just if that's what was recorded. A new answer dates from the day of the visit.
- No visit is dated after the day when it's saved, or more than 14 days before it, and the check on a day accepts all the rest.
- A visit adds just one line to the owner's history, with the outcome, the day and the note that were recorded, who saved them and when. A listing, a confirmation, a dissolution and a partner's withdrawal each save the right line too. The lines of a correction and a handover, and the words in which any line is shown, are only tested.
- An owner who has agreed can always withdraw, if their field worker or a lead records it from an up-to-date entry, for any day in that range, with no return visit. Neither the mutation nor the rules above can refuse it. That the page sends such a call, and that a change to the pair doesn't put an entry out of date, are only tested.
- Afterward no pair uses their well. Their partner loses only the pair, and no other well changes.

**Squares and distances** (share/positions.stet)
- A square is its position with the digits after the third decimal dropped. A distance is the straight line between two squares, to the nearest 10 m. Reading and rounding a typed position are only tested.

**Waiting and suggestions** (src/survey.stet, src/matching.stet and their claims)
- A neighborhood's counts of pairs, willing owners and undecided owners are those of its wells in the book, each counted once.
- With no greatest distance, its willing, unpaired owners stand in a line for each depth, by the day of their yes, and within a day by when it was saved. The suggested pairs match the two lines from the front, and just those who are left over are marked as waiting. So nobody waits behind an unpaired neighbor of their kind who agreed later.
- With one, the suggestions are checked on every call: each is within the distance, and no other choice would make more pairs. It's proved that the check only passes if that's so, and that just the willing, unpaired owners who are in no suggestion are marked as waiting. If it ever failed, the screen would show an error. That it passes, which owners are ready, and that each gets the nearest counterpart are only tested, against a model that tries every arrangement.
- Either way, a willing owner with no free counterpart that fits is always marked, and no two who could pair are both waiting. Each suggestion is of two willing, free neighbors, one deep and one shallow, and no well is in two.
- The check on a new pair accepts just those whose wells are willing, free, neighbors and of different depths, with no meters that disagree. The check for twins (src/twins.stet) refuses just those in which a well has one, and the check on distance just those that are over the greatest, or lack a position where there is one. That the lead's confirmation then goes through is only tested.

The list of all owners, and a neighborhood's cards, leave no well out. The list of neighborhoods leaves none out, and the lists of the study's pairs and of a neighborhood's have every confirmed pair, whatever the target. That the list of waiting owners is complete, that an owner is offered just the counterparts that fit, and that the screens and the sheet show all that they're sent, are only tested.

**Visits** (src/rounds.stet)
- A round has everyone who has yet to answer and is that user's to visit, and nobody else.
- A visit counts as completing a pair just when a yes would add a needed one, by the wells in the book, and all such visits come first. With a greatest distance, that covers every way of rearranging the pairs, and an undecided owner with no position counts as near every well that has one.
- The sort puts spares last, and within each group, return visits that are due first and later ones last. Which visits it's told are spares, and the date that it's given, are only tested.

**Secrets** (src/access.stet and src/privacy.stet)
- A saved address, position or history can only be opened in two places, one for queries and mutations and one for the store's rules. Each opens it only for a lead or the assigned field worker. So a field worker's save, and the checks on it, open no address that they may not see, and have no more of such a position than its square. Nobody else's correction is accepted.
- For anyone else, changing an owner's address, phone or directions, moving their position within its square, or adding or changing a line of their history, makes no difference to any reply or refusal from the twelve queries that src/privacy.stet lists. A round isn't among those, and nor is a mutation. This says nothing of timing, or of a copy that a mutation might save elsewhere.
- The queries for twins give none to anyone but a lead. That they give a lead the right ones is only tested.
- A pair has a distance, or is marked as too far apart, only for a lead. "Needs a position" is only given to a lead or the assigned field worker. That those marks appear when they should is only tested.
- The summary of a well that a researcher gets doesn't depend on its owner's name.

The proofs trust Stet's store and its sign-in. They're about calls that return, so they don't rule out a panic or a full disk.

## What's only tested
- That no other route gives away an address, a position beyond its square, a note or a twin, and that none gives a researcher an owner's name. Tests change each secret and compare what outsiders get from every route.
- That with no greatest distance, nothing that an outsider gets depends on a position at all.
- That repeating a correction doesn't bring an address back after a handover, a change of role or a removal.
- That a field worker's other corrections go through, and that an older book's entries, history lines and invitations are left as they were.
- That dates and times are Jakarta's, on the screens and in the sheet, and that the screens give an answer's day, the last visit's day and the time of saving.
- That a yes is also refused for a later no that's only in the history, as when the owner has thought it over since, and that no other late visit is refused for its order.
- The range of a day to come back.
- The rest of the order of visits, and which answers may follow a refusal or a withdrawal.
- Who may manage accounts, which invitations end with a lead, to whom an owner may be assigned, which names count as the same, and that neighborhoods' names and wells' codes aren't used twice.
- Races, screens that are out of date, lost replies, crashes, a book of 2,000 wells, a history of 40,000 visits, and each screen's time for 1,000 wells in a neighborhood with a greatest distance.
- Everything on the page. It needs a connection to save, and a form that's open keeps its typing until then. An owner's form also keeps it through a reload, so an unsaved address, position or phone number is stored on that device, until a sign-out at the latest.

## The code
src/ is the server, site/ is the page, and share/ is for both. Start at src/rows.stet for the data, src/state_rules.stet for its rules, src/access.stet for who sees what, share/tally.stet for what a visit is worth, and src/nearest.stet for suggestions by distance.

The page uses Stet's look, data tables, dialogs, menus, toasts, avatars and icons. It leaves out the combobox, since a study has few enough neighborhoods and workers for a phone's own picker. It leaves out tabs too, so that the groups of visits read as one list in order.

## Putting it online
Stet's pages are experimental.

For a hosting service, run `stet release --verify --target x86_64-linux-gnu` and then `stet deploy docker`, which adds a Dockerfile and out/backup. Ship everything in out/, and give it these settings. `stet doc DEPLOY BACKUPS` has the rest.
- HOST=0.0.0.0 serves other machines, and PORT is 8080 by default. HOSTS lists the names that people call it by, separated by commas, such as notes.example.com or a router's nas.lan or nas.fritz.box. The server refuses any other, apart from an address or a local name such as localhost.
- STET_BEHIND_PROXY=https says that a proxy in front of it handles TLS. With no proxy, as on a local network, set it to `none`. Passwords and cookies then travel unencrypted, and phones refuse "Use my location".
- DATA is the folder that it saves in, which has to be on a disk that lasts. After the first start, set DATA_THERE=1, so that it won't start empty if that disk is missing. Back it up with `out/backup --from FOLDER --to NEW_FOLDER`, and never with cp. The folder and its backups hold owners' addresses and positions unencrypted, and may still hold those of removed entries.
- Back it up before an upgrade too. An earlier release may refuse a folder that a later one has saved in, and always does once that has a position, a greatest distance or a visit that was saved on a later day.
- ADMIN_EMAIL and ADMIN_PASSWORD add a study lead. Use an address that's yours, since its mail can reset the password. If no lead can sign in, a new address adds another.
- SMTP is the mail relay's HOST:PORT, and SMTP_LOGIN is user:password@HOST if it needs a login. MAIL_FROM is the sender's address, and SITE_URL is where a mail's links lead.
