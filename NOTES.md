# Notes

## Open questions
Each says what the app does until the owner decides otherwise.

- **Should removing a twin that said no need a new yes from the other entry?** It doesn't. The refusal or withdrawal goes with the removed entry, and the one that said yes can then be paired. So the lead should read both histories first.
- **Should a role that a lead gave to someone else's invitee end when that lead leaves?** It doesn't, since the invitation belongs to whoever sent it. The Team screen shows the role.

## Rules that always hold

### Who may see and do what
| | Researcher | Field worker | Study lead |
|-|-|-|-|
| See progress, pairs, and wells by their codes | yes | yes | yes |
| See owners' names | no | yes | yes |
| List an owner | no | yes | yes |
| See an owner's address, phone, directions and history | no | if assigned | yes |
| Record a visit, or correct an entry | no | if assigned | yes |
| Change the name or address of an owner whose answer is yes | no | no | yes |
| Assign an owner to someone, or remove an entry | no | no | yes |
| Add neighborhoods, and set how many pairs each needs | no | no | yes |
| Confirm or dissolve a pair | no | no | yes |
| Learn that a well may be listed twice | no | no | yes |
| Invite people, give roles and disable accounts | no | no | yes |

Nobody gets an account without an invitation, and a visitor sees nothing. When a lead is disabled or given another role, their unaccepted invitations end, as if withdrawn, and restoring the lead doesn't bring them back.

Nothing that a field worker or a researcher is shown or refused depends on an address that they may not see.

### Pairs
- A well is never in two pairs.
- A pair is always one deep well and one shallow well, in the same neighborhood.
- A well is only in a pair while its owner agrees.
- Only the lead confirms a pair.
- No pair is confirmed with a well that has a twin, whatever the twin's answer. Two entries are twins if they have the same neighborhood, kind (deep or shallow) and address.
- No pair is confirmed with a well whose meters and kind disagree. Shallow is up to 40 m, and deep is 41 m or more.
- A withdrawal dissolves the pair at once. The other owner is still willing, and free to be paired again.
- A pair only ends by a withdrawal, or because the lead dissolves it.
- The list of pairs and its sheet leave none out, even in a neighborhood that needs none.

### Owners
- Only the assigned field worker and the lead see an owner's address.
- Only they record that owner's answer, or change their entry.
- While an owner's answer is yes, only a lead changes their name or address. The yes and the pair outlast that.
- Only the lead hands an owner to someone else.
- An owner is listed with no answer. Their answer, and its date, only change at a visit that's in their history.
- Only an owner who has agreed can withdraw, and they always can.
- A visit's line in the history says what was recorded, and by whom.
- Nobody rewrites an owner's history.
- Every well is in a neighborhood of the study, and has an address.

### Visits
- Visits that could complete a pair come before all others. A visit could complete a pair if a yes would give the neighborhood one more of the pairs that it needs, beyond those that its willing owners already make.
- Nobody is sent to an owner who has agreed, refused or withdrawn.
- A willing owner who has no counterpart is marked as waiting.

## Other rules
- An entry is one well, with its own answer. Someone with two wells is listed twice, and agrees or withdraws for each by itself.
- A target isn't a limit. The lead may confirm spare pairs, but they don't make up for pairs that another neighborhood lacks.
- Field workers see all owners' names, so that nobody is listed twice. Researchers see none.
- An account may list any number of owners.
- The screens are in English.
- A neighborhood needs from 0 to 99 pairs. No two have the same name, and one can only be removed while it has no wells.
- An owner is assigned to whoever lists them. Each well gets a code, such as W-014, which is never used again.
- Whoever lists an owner is warned of similar names in that neighborhood, but isn't stopped. The same name is shown first, and otherwise those who have said no.
- Addresses are compared as names are (below), and full stops and commas make no difference either.
- A lead sees "May be listed twice", with the twins' codes, on the owner's screen and beside that well in any suggested or confirmed pair. A refused confirmation names them too. The lead removes the extra entry, or makes the addresses differ.
- A twin ends no pair, and changes nothing about listing, waiting, suggestions, visits or the pairs' sheet.
- Meters are optional, and the form says where shallow ends. A listing whose kind and meters disagree is refused, and so is a correction that changes either and leaves them disagreeing.
- An older entry that disagrees keeps its pair, and takes visits, a withdrawal and other corrections. It still waits and is suggested, but confirming it is refused, with the reason, until it's corrected.
- A paired well can't be changed between deep and shallow, or moved to another neighborhood, until its pair is dissolved.
- A field worker's form says when only a lead can change the name or address. Any difference counts, even a capital. A refused correction saves nothing, and its typing stays in the form.
- A correction's line in the history names the fields that changed, and never their values, in the order name, neighborhood, kind, meters, address, phone, directions. Older lines say just "Entry corrected".
- Someone who is made a researcher loses sight of their owners at once.
- Dates and times are Jakarta's, wherever the reader is.
- A visit may also end with nobody home, or with the owner thinking it over. Those two may have a day to come back, from today to a year ahead, which lasts until the next visit.
- An owner who has refused or withdrawn may change their mind, and agree or think it over. A wrong answer is put right in the same way, or by a withdrawal, and stays in the history.
- If a neighborhood has more willing owners of one depth than of the other, those who agreed first are ready to pair, and the rest are waiting.
- The lead may pair any two willing owners who fit, and not just those that are suggested. Dissolving a pair leaves both willing. A freed owner keeps their place in line.
- After the visits that could complete a pair come those that could start one, and then those for spares. Within each group, a return visit that's due is first, and one for a later day is last. Otherwise the neighborhood that lacks the most pairs is first, and within it the owner who has had the fewest visits.
- The list of waiting owners beside the visits leaves out neighborhoods that need no more pairs. Those owners are still marked as waiting everywhere else.
- Owners can only be assigned to a field worker or a lead who has accepted their invitation and isn't disabled. Someone who leaves keeps their owners until the lead hands them on, and the Team screen flags that.
- An owner's screen shows the latest 100 lines of their history, and earlier ones on request.
- The lead can remove an entry that isn't in a pair. Its address and its whole history go with it.
- An invitation belongs to whoever sent it last. One that was sent before senders were saved belongs to nobody, and stays until it's accepted, canceled or sent again.
- Nobody on the team can take, or be invited under, a colleague's name. Here and for neighborhoods, capitals, spaces, a letter's style and characters that don't show make no difference.
- A lead whom the server's settings add is called Study lead, or Study lead 2 and so on if that's taken, until they give their name.
- Two names can still look alike, as with a Cyrillic letter, so the lead picks whom to assign to by their email address.
