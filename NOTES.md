# Notes

## Open questions
There are none.

## Rules that always hold

### Who may see and do what
| | Researcher | Field worker | Study lead |
|-|-|-|-|
| See progress, pairs, greatest distances, and wells by their codes | yes | yes | yes |
| See every owner's name, and list an owner | no | yes | yes |
| See an owner's address, position, phone, directions and history | no | if assigned | yes |
| Record a visit, or correct an entry | no | if assigned | yes |
| While an owner's answer is yes, change their name or address, or change or clear their position | no | no | yes |
| Assign an owner to someone, or remove an entry | no | no | yes |
| Add a neighborhood, and set its target and its greatest distance | no | no | yes |
| Confirm or dissolve a pair | no | no | yes |
| See distances, that a pair is too far apart, or that a well has a twin | no | no | yes |
| Invite people, give roles and disable accounts, even another lead's | no | no | yes |

Nobody gets an account without an invitation, and a visitor sees nothing. When a lead is disabled or given another role, their unaccepted invitations end, and restoring the lead doesn't bring them back.

Nothing that a field worker or a researcher is shown or refused depends on an address that they may not see, or on more than the square of such a position. Where there's no greatest distance, it doesn't depend on that position at all. A field worker's save opens no such address or position.

### Pairs
- A well is never in two pairs. A pair is one deep well and one shallow well in the same neighborhood, whose owners both agree.
- No pair is confirmed with a well that has a twin, whatever the twin's answer.
- No pair is confirmed with a well whose meters and kind disagree. Shallow is up to 40 m, and deep is 41 m or more.
- Where there's a greatest distance, no pair is confirmed unless its wells fit: both have positions, and they're no farther apart than that.
- A withdrawal dissolves the pair at once, and leaves the other owner willing and free. Otherwise a pair lasts until the lead dissolves it, whatever is corrected, listed or set later.
- The suggestions make as many pairs as the willing owners could. A willing owner who has no counterpart is marked as waiting.
- With no greatest distance, nobody waits behind an unpaired neighbor of the same kind who agreed on a later day.
- The list of pairs and its sheet leave none out, even in a neighborhood that needs none.

### Owners and visits
- Every well is in a neighborhood of the study, and has an address.
- Whoever lists an owner is shown every entry of the same name in that neighborhood.
- An owner is listed with no answer. Their answer and its date only change at a visit, whose line in the history says what was recorded, when it was really saved, and by whom. Nobody rewrites a history.
- No visit is dated after the day when it was saved, or more than 14 days before it.
- An owner's no can always be recorded, for any of those days, even one before their yes. It's a withdrawal if they've agreed, and otherwise a refusal. No visit of an earlier day undoes it.
- A visit is older if one of a later day has been saved. An older visit that gives no new answer never changes the day to come back, even if there's none.
- Nobody is sent to an owner who has agreed, refused or withdrawn.
- Visits that could complete a pair come before all others. Those are the ones whose yes would give the neighborhood one more of the pairs that it needs, beyond those that its willing owners already make, even by rearranging the suggestions.

## Other rules

### The team and its neighborhoods
- Nobody on the team can take, or be invited under, a colleague's name, and no two neighborhoods share one. Capitals, spaces, a letter's style and characters that don't show make no difference.
- Two names can still look alike, as with a Cyrillic letter, so the lead picks whom to assign to by their email address.
- A lead whom the server's settings add is called Study lead, or Study lead 2 and so on if that's taken, until they give their name.
- An invitation belongs to whoever sent it last, even if another lead has changed its role. One that was sent before senders were saved belongs to nobody, and stays until it's accepted, canceled or sent again.
- An owner is assigned to whoever lists them, and can only be handed to a field worker or a lead who has accepted their invitation and isn't disabled.
- Someone who leaves keeps their owners until the lead hands them on, and the Team screen flags that. Someone who is made a researcher loses sight of theirs at once.
- A neighborhood needs from 0 to 99 pairs, and can only be removed while it has no wells.
- A target isn't a limit. The lead may confirm spare pairs, but they don't make up for pairs that another neighborhood lacks.

### Entries
- An entry is one well, with its own answer, so someone with two wells is listed twice. Its code, such as W-014, is never used again.
- Meters are optional, and the form says where shallow ends. A listing whose kind and meters disagree is refused, and so is a correction that changes either and leaves them disagreeing. An older entry that disagrees takes visits and other corrections, and its confirmation is refused with the reason.
- A paired well can't change its kind or its neighborhood, or be removed. A removed entry's address and whole history go with it.
- A field worker's form says when a yes has closed the name, address or position to them. Any difference counts, even a capital, but they may still add a missing position. A refused correction saves nothing, and its typing stays.
- A correction leaves the answer with the entry, even if it changes the name and address. Its line in the history names the fields that changed, and never their values, in the order name, neighborhood, kind, meters, address, position, phone, directions. Older lines say just "Entry corrected".
- An owner's screen shows the latest 100 lines of their history, in the order of saving, and earlier ones on request. A visit that was saved on a later day gives its own, as in "Agreed, on Feb 26".
- An owner's form keeps every field through a reload, a closed tab or a link, until it's saved, canceled or discarded. Typing that was begun in another open tab, or from a link that suggested another neighborhood or none, is shown above the form until "Continue here" is pressed.
- Besides a sign-out, another person's sign-in erases that typing from the device, and so does opening the app once the session has ended.

### Similar names and twins
- Addresses and owners' names are compared as the team's names are, and without full stops and commas. Owners' names also lose their accents.
- The warning of similar names doesn't stop a listing. Once three letters are typed, a name that has them in it, or is in them, is similar, so "Nurhayati" shows "Ibu Nur Hayati". The same name is shown first, however short it is, and otherwise those who have said no. Only similar names wait behind "Show all".
- A lead sees "May be listed twice", with the twins' codes, on the owner's screen and beside that well in any suggested or confirmed pair. A refused confirmation names them too.
- The lead settles that by making the addresses differ, or by removing the extra entry. A no goes with the removed entry, so the other needs no new yes.

### Visits and answers
- Dates and times are Jakarta's, wherever the reader is.
- A visit's day starts at today, by the device's clock when the form opens. One that's out of range by the server's clock is refused, with the range, and the typing stays. It may be before the owner was listed, and can't be corrected once it's saved. A visit that an older release saved counts as made on the day when it was saved.
- A visit may also end with nobody home, or with the owner thinking it over. Those two may have a day to come back, from the day of the visit to a year from today, so it may be overdue at once. It's shown without its year. The next visit replaces it or clears it, unless that's an older one with no new answer.
- A visit is only saved if it can follow the owner's present answer, whatever its day. Only a withdrawal can follow a yes. After a no, the owner may agree, think it over or refuse again. A wrong answer is put right in the same way, and stays in the history.
- A new answer dates from its visit's day. A second no, or an older visit with no new answer, is counted and adds its line, but leaves the answer and its date as they are.
- Every no in the history blocks a yes of an earlier day, even if the owner has thought it over since. While their answer is still no, it blocks an earlier "Thinking it over" too. A blocked visit gets no line.
- A visit's card gives the last visit, which is the one of the latest day, and within a day the one that was saved last.
- After the visits that could complete a pair come those that could start one, and then those for spares. Within each group, a return visit that's due is first, and one for a later day is last. Otherwise the neighborhood that lacks the most pairs is first, and within it the owner who has had the fewest visits.

### Waiting and suggestions
- Willing owners are in order of the day of their yes, and within a day of when it was saved. A freed owner keeps their place. With no greatest distance, the two kinds are matched in that order, and those who are left over wait.
- The lead may pair any two willing owners who fit, and not just those that are suggested. They aren't warned of a counterpart that costs a pair, since dissolving that pair leaves both willing.
- The list of waiting owners beside the visits leaves out neighborhoods that need no more pairs. Those owners are still marked as waiting everywhere else.

### Positions and distances
- A position is optional. It's typed as "-6.1175, 106.7906", and rounded to six decimals, with a half going away from zero. Its latitude then has to be from -6.5 to -5, and its longitude from 106.3 to 107.2. It's shown wherever the address is, without zeros at the end.
- If "Use my location" gets no answer, or one that's outside that range or too rough, the form says so and keeps its typing. A rough one is called that wherever it is, with the phone's figure rounded up to a meter.
- A well's square is its position with the digits after the third decimal dropped. A distance is between two squares' middles, at 110 m to a side, and every rule goes by the rounded figure.
- Leads see the distance beside each suggested pair, confirmed pair and other counterpart, if both wells have positions. A lead who confirms or dissolves a pair whose distance has changed since it was shown is told so, and can press again.
- A neighborhood may have a greatest distance, from 200 to 5,000 whole meters. Without one, positions make no difference to pairing, waiting or visits.

Where there's a greatest distance:
- Only wells that fit are offered as counterparts. A refused confirmation gives the distance and the greatest distance, or says whose well needs a position.
- For each kind, go through the willing, unpaired owners in order of agreement. One is ready if they and all the earlier ready ones can have different counterparts at once. The rest are waiting, so both kinds can wait together.
- In that order, each ready shallow well is suggested with the nearest ready deep one that leaves the other ready wells pairable. The earlier yes breaks a tie.
- A willing, unpaired owner with no position waits, and their worker and the leads see "Needs a position". It's only for ordering the visits that an undecided one counts as near every well that has a position.
- A visit that couldn't complete a pair could start one, until confirmed and suggested pairs reach the target, and is then a spare.
- Progress says how many pairs are lacking, and not how many wells of each kind. The drawing never puts two waiting wells in one pair's place.
- The list beside the visits has a group for each kind that's waiting. Those whom it counts as left to ask are the ones who could complete a pair.
- Leads see "Too far apart" on a confirmed pair while it's over. A pair in which a well has no position isn't marked.
