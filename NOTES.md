# Notes

## Open questions
There are none.

## Rules that always hold

### Who may see and do what
| | Researcher | Field worker | Study lead |
|-|-|-|-|
| See progress, pairs, and wells by their codes | yes | yes | yes |
| See owners' names | no | yes | yes |
| List an owner | no | yes | yes |
| See an owner's address, position, phone, directions and history | no | if assigned | yes |
| Record a visit, or correct an entry | no | if assigned | yes |
| Change the name or address of an owner whose answer is yes | no | no | yes |
| Add a missing position while the answer is yes | no | if assigned | yes |
| Change or clear a position while the answer is yes | no | no | yes |
| Assign an owner to someone, or remove an entry | no | no | yes |
| Add neighborhoods, and set how many pairs each needs | no | no | yes |
| See a neighborhood's greatest distance | yes | yes | yes |
| Set or clear it | no | no | yes |
| Confirm or dissolve a pair | no | no | yes |
| See distances, and that a pair is too far apart | no | no | yes |
| Learn that a well may be listed twice | no | no | yes |
| Invite people, give roles and disable accounts | no | no | yes |

Nobody gets an account without an invitation, and a visitor sees nothing. When a lead is disabled or given another role, their unaccepted invitations end, as if withdrawn, and restoring the lead doesn't bring them back.

Nothing that a field worker or a researcher is shown or refused depends on an address that they may not see, or on more than the square of such a position. A field worker's save opens no such address or position. Where there's no greatest distance, nothing that they get depends on such a position at all.

### Pairs
- A well is never in two pairs.
- A pair is always one deep well and one shallow well, in the same neighborhood.
- A well is only in a pair while its owner agrees.
- Only the lead confirms a pair.
- No pair is confirmed with a well that has a twin, whatever the twin's answer. Two entries are twins if they have the same neighborhood, kind (deep or shallow) and address.
- No pair is confirmed with a well whose meters and kind disagree. Shallow is up to 40 m, and deep is 41 m or more.
- Where there's a greatest distance, no pair is confirmed unless its wells fit: both have positions, and they're no farther apart than that.
- The suggestions make as many pairs as the willing owners could.
- A withdrawal dissolves the pair at once. The other owner is still willing, and free to be paired again.
- A pair only ends by a withdrawal, or because the lead dissolves it. It stays when a position or the greatest distance changes.
- The list of pairs and its sheet leave none out, even in a neighborhood that needs none.

### Owners
- Only the assigned field worker and the lead see an owner's address and position.
- Only they record that owner's answer, or change their entry.
- While an owner's answer is yes, only a lead changes their name or address, or changes or clears their position. The yes and the pair outlast that.
- Only the lead hands an owner to someone else.
- An owner is listed with no answer. Their answer, and its date, only change at a visit that's in their history.
- Only an owner who has agreed can withdraw, and they always can.
- A visit's line in the history says what was recorded, when it was really saved, and by whom.
- An owner's no can always be recorded, and no visit of an earlier day undoes it.
- Nobody rewrites an owner's history.
- Every well is in a neighborhood of the study, and has an address.
- Whoever lists an owner is shown every entry of the same name in that neighborhood.

### Visits
- Visits that could complete a pair come before all others. A visit could complete a pair if a yes would give the neighborhood one more of the pairs that it needs, beyond those that its willing owners already make, even by rearranging the suggestions. For this alone, an undecided owner with no position counts as near every well that has one.
- Nobody is sent to an owner who has agreed, refused or withdrawn.
- A willing owner who has no counterpart is marked as waiting.
- With no greatest distance, nobody waits behind an unpaired neighbor of the same kind who agreed on a later day.
- No visit is dated after the day when it was saved, or more than 14 days before it.
- An older visit that gives no new answer never changes a day to come back.

## Other rules
- An entry is one well, with its own answer. Someone with two wells is listed twice, and agrees or withdraws for each by itself.
- A target isn't a limit. The lead may confirm spare pairs, but they don't make up for pairs that another neighborhood lacks.
- Field workers see all owners' names, so that nobody is listed twice. Researchers see none.
- An account may list any number of owners.
- The screens are in English.
- A neighborhood needs from 0 to 99 pairs. No two have the same name, and one can only be removed while it has no wells.
- An owner is assigned to whoever lists them. Each well gets a code, such as W-014, which is never used again.
- Whoever lists an owner is warned of similar names in that neighborhood, but isn't stopped. The same name is shown first, however short it is, and otherwise those who have said no. Once three letters are typed, a name that has them in it, or is in them, is similar. Only similar names wait behind "Show all".
- For that warning, names are compared as addresses are, and without their accents. That goes for their parts too, so "Nurhayati" shows "Ibu Nur Hayati".
- Addresses are compared as names are (below), and full stops and commas make no difference either.
- A lead sees "May be listed twice", with the twins' codes, on the owner's screen and beside that well in any suggested or confirmed pair. A refused confirmation names them too. The lead removes the extra entry, or makes the addresses differ.
- Removing a twin that said no needs no new yes from the other entry. The refusal or withdrawal goes with the removed entry, and the one that said yes can then be paired.
- A twin ends no pair, and changes nothing about listing, waiting, suggestions, visits or the pairs' sheet.
- Meters are optional, and the form says where shallow ends. A listing whose kind and meters disagree is refused, and so is a correction that changes either and leaves them disagreeing.
- An older entry that disagrees keeps its pair, and takes visits, a withdrawal and other corrections. It still waits and is suggested, but confirming it is refused, with the reason, until it's corrected.
- A paired well can't be changed between deep and shallow, or moved to another neighborhood, until its pair is dissolved.
- The forms for listing and correcting an owner keep every field through a reload, a closed tab or a link, until they're saved, canceled or discarded. Typing that was begun in another open tab, or from a link that suggested another neighborhood or none, is shown above the form until "Continue here" is pressed.
- A sign-out erases that typing from the device. So does another person's sign-in, or opening the app once the session has ended.
- A field worker may change the name and address of an owner who has refused or withdrawn, and the no stays with the entry.
- A field worker's form says when only a lead can change the name, address or position. Any difference counts, even a capital. A refused correction saves nothing, and its typing stays in the form.
- A correction's line in the history names the fields that changed, and never their values, in the order name, neighborhood, kind, meters, address, position, phone, directions. Older lines say just "Entry corrected".
- Someone who is made a researcher loses sight of their owners at once.
- Dates and times are Jakarta's, wherever the reader is.
- A visit may also end with nobody home, or with the owner thinking it over. Those two may have a day to come back, from the day of the visit to a year from today, so it may be overdue at once. It's shown without its year, and lasts until another visit replaces it (below).
- An owner who has refused or withdrawn may change their mind, and agree or think it over. A wrong answer is put right in the same way, or by a withdrawal, and stays in the history.
- If a neighborhood with no greatest distance has more willing owners of one depth than of the other, those who agreed first are ready to pair, and the rest are waiting.
- The lead may pair any two willing owners who fit, and not just those that are suggested. They aren't warned of a counterpart that costs a pair, since dissolving that pair puts it right. Dissolving a pair leaves both willing. A freed owner keeps their place in line.
- After the visits that could complete a pair come those that could start one, and then those for spares. Within each group, a return visit that's due is first, and one for a later day is last. Otherwise the neighborhood that lacks the most pairs is first, and within it the owner who has had the fewest visits.
- The list of waiting owners beside the visits leaves out neighborhoods that need no more pairs. Those owners are still marked as waiting everywhere else.
- Owners can only be assigned to a field worker or a lead who has accepted their invitation and isn't disabled. Someone who leaves keeps their owners until the lead hands them on, and the Team screen flags that.
- An owner's screen shows the latest 100 lines of their history, and earlier ones on request.
- The lead can remove an entry that isn't in a pair. Its address and its whole history go with it.
- An invitation belongs to whoever sent it last. One that was sent before senders were saved belongs to nobody, and stays until it's accepted, canceled or sent again.
- A role that a lead gave to someone else's invitee outlasts that lead, since the invitation belongs to whoever sent it.
- Nobody on the team can take, or be invited under, a colleague's name. Here and for neighborhoods, capitals, spaces, a letter's style and characters that don't show make no difference.
- A lead whom the server's settings add is called Study lead, or Study lead 2 and so on if that's taken, until they give their name.
- Two names can still look alike, as with a Cyrillic letter, so the lead picks whom to assign to by their email address.

### The day of a visit
- Every visit has a day, which starts at today in Jakarta, by the device's clock when the form opens. A day outside the range is refused, with the range, and the typing stays. The range goes by the server's clock. The day may be before the owner was listed.
- A visit that an older release saved counts as made on the day when it was saved.
- A new answer dates from its visit's day, and a visit's card gives the day of the last visit.
- The last visit is the one of the latest day, and within a day the one that was saved last. A visit is older if one of a later day has been saved.
- An older visit that leaves the answer as it is adds its line and is counted, but leaves the day to come back alone, even if there's none. Any other visit replaces that day with its own, or clears it.
- Order of agreement goes by that day, and within a day by when the yes was saved. It rearranges suggestions, but never confirmed pairs.
- A history's lines are in the order of saving. A visit that was saved on a later day adds its own, as in "Agreed, on Feb 26".
- A yes is refused if the owner refused or withdrew on a later day, even if they've thought it over since. So is thinking it over, while their answer is still no. Such a visit gets no line in the history. On the same day, the one that's saved later counts.
- A yes stands though a later visit found the owner thinking it over.
- A visit is only saved if it can follow the owner's present answer, whatever its day. So once a yes is saved, an earlier "Nobody home" or refusal gets no line.
- A visit's day can't be corrected once it's saved.
- A refusal or a withdrawal may be of any day in the range, even one before the yes that it ends.
- An owner who has refused or withdrawn may refuse again, on any day in the range. That adds its line and is counted, and blocks earlier visits as any no does, but their answer and its date stay.

### Positions and distances
- A position is optional. It's typed as "-6.1175, 106.7906", or filled in by "Use my location". If the phone won't say, or is outside the range below, the form says so and keeps its typing.
- If the phone's figure for its accuracy is over 100 m, the form says that the location is too rough, wherever it is. It gives that figure, rounded up to a meter, and leaves the position as it was.
- It's rounded to six decimals, with a half going away from zero. Its latitude then has to be from -6.5 to -5, and its longitude from 106.3 to 107.2. It's shown wherever the address is, without zeros at the end.
- A well's square is its position with the digits after the third decimal dropped. Distance is the straight line between two squares' middles, at 110 m to a side, rounded to the nearest 10 m. Every rule goes by that rounded figure.
- Leads see the distance beside each suggested pair, confirmed pair and other counterpart, if both wells have positions. It isn't in the sheet. A lead who confirms or dissolves a pair whose distance has changed since it was shown is told so, and can press again.
- A neighborhood may have a greatest distance, from 200 to 5,000 whole meters. Without one, positions make no difference to pairing, waiting or visits.

Where there's a greatest distance:
- Only wells that fit are offered as counterparts. A refused confirmation gives the distance and the greatest distance, or says whose well needs a position.
- For each kind, go through the willing, unpaired owners in order of agreement. One is ready if they and all the earlier ready ones can have different counterparts at once. The rest are waiting, so both kinds can wait together.
- In that order, each ready shallow well is suggested with the nearest ready deep one that leaves the other ready wells pairable. The earlier yes breaks a tie.
- A willing, unpaired owner with no position waits, and their worker and the leads see "Needs a position".
- A visit that couldn't complete a pair could start one, until confirmed and suggested pairs reach the target, and is then a spare.
- Progress says how many pairs are lacking, and not how many wells of each kind. The drawing never puts two waiting wells in one pair's place.
- The list beside the visits has a group for each kind that's waiting. Those whom it counts as left to ask are the ones who could complete a pair.
- Leads see "Too far apart" on a confirmed pair while it's over. A pair in which a well has no position isn't marked.
