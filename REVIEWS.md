# Reviews
The four bugs below have been fixed, and the owner has settled the questions. NOTES.md and README.md say what holds now.

## January 8, 2027, of f60dee2
Two bugs were found. In the examples, today is March 1.

### What was tried
- **The built server, against a separate model:** 80 random neighborhoods, with and without a greatest distance, and with late visits, withdrawals and confirmations. Suggestions, waiting, dates and the visits that complete a pair all agreed.
- **Callers:** a visitor, a researcher and a colleague on nine screens, two confirmations racing two withdrawals, and a disabled lead's invitation. Nothing leaked, and no bad pair was left.
- **Restarts:** a kill, other values of ADMIN_EMAIL, and a data file cut short. After a clean stop, the server refuses that file. After a kill, it warns and starts with what's left.
- **Size:** with 2,000 willing owners in one neighborhood, the pairs and the visits each took under a second.
- **The page, in scenes:** lost replies, no signal, reloads, a colleague's change while a form is open, odd names and positions, the sheet, and a phone's width.

### Bugs
**1. An owner who has said no twice can be paired on a yes from between the two.**
- **Input:** A's refusal of February 18 is saved. A agrees on February 24, which Sari notes on paper. On February 28 A withdraws, and the lead tries to record that. Then Sari saves the yes, with its day. Deep X has agreed too.
- **Right answer:** the book takes the no of February 28, and A isn't paired. NOTES.md says that an owner who has agreed can always withdraw, and that "a refusal or a withdrawal is never undone by a visit of an earlier day". The older yes is refused if the same no is recorded for an owner who had no answer in the book.
- **What it did:** the lead's form offers only "Agreed" and "Thinking it over". Sent directly, a withdrawal and a refusal both get "This owner has already said no, so only a change of mind can be recorded." Sari's yes is then accepted with no warning, and the lead can confirm A and X. A's history has nothing of February 28. The yes is also accepted if the first no was a withdrawal.

**2. After "Use my location" fails, a reload empties an owner's form.**
- **Input:** on "List an owner", choose Shallow, and type a name, an address, a phone number and directions. Press "Use my location" on a phone that won't say, or that's outside the study's area. Reload, as one might after allowing the location.
- **Right answer:** the fields are as they were. README.md says that an owner's form keeps its typing through a reload, and it does if the button wasn't pressed, or worked.
- **What it did:** those fields are blank, and Shallow isn't chosen. A notice quotes the text run together, as "Siti Jl. B 7 0812 Blue gate", so it has to be typed again. With a phone that won't say, the same happens after a closed tab, and the form for a correction goes back to its saved values.

### For the owner to decide
Each was seen, and could hurt someone. Most follow from a rule or a gap that NOTES.md or README.md gives.
1. **Should a yes replace a no of the same day?** A refusal of February 27 is saved, and then a yes of February 27. The owner counts as willing, with no warning, though the yes may be that morning's paper note.
2. **Should an old yes outrank a later "Thinking it over"?** That's saved for February 28, and then a yes of February 24. The owner counts as willing, though their last word wasn't yes. NOTES.md doesn't mention this case.
3. **Should an older visit erase a day to come back?** A visit of February 28 sets March 10. Then "Nobody home" is saved for February 24. March 10 is gone from the card, and the history never had it. A refusal of February 20, saved in its place, takes the owner off the visits altogether.
4. **Should a wrong day be correctable?** A yes of February 26 is left at today by mistake. It can't be recorded again, and after a withdrawal that's left at today, the true day is refused. So the owner can wait behind those who agreed later. Only a made-up withdrawal of February 26 or before gets round that.
5. **Should every paper visit get a line in the history?** Once a yes of February 28 is saved, "Nobody home" or a refusal of February 24 can't be. Nor can a yes from before a saved no.
6. **Is it enough to catch only addresses that are written alike?** One hotel was listed at "Jl. Pluit Raya 12" and at "Jalan Pluit Raya 12". Both entries were paired with no warning, and one pair stayed after the other entry withdrew.
7. **May a field worker find where a colleague's owner lives, to about 110 m?** With a greatest distance of 500 m, Sari moved an undecided owner of her own over 196 squares, and watched when that visit "could complete a pair". The middle of those squares was exactly that of Budi's owner.

## January 8, 2027, a second review, of 972817d
Two more bugs were found, both on the page. Neither saves a bad pair or gives away an address. The code hasn't changed since the review above, so its two bugs stand, and its second has now been seen in Chromium too.

### What was tried
- **The built page, in Chromium:** reloads and Back, two tabs, a double click, a slow connection, a phone's location, another time zone, half-typed dates, two people correcting one entry, and a second person signing in on the same device. Also the sheet with odd names, codes past W-999, and long text on a phone, where a neighborhood's name of 60 characters makes Visits too wide.
- **In scenes:** a handover, a demotion or a disabled account under an open screen, a handover while a listing's reply is lost, odd names in the Team screen's links, and midnight on an open list of visits.
- **Accounts and mail:** invitations that were repeated, disabled or sent to a member, 40 races of two leads demoting each other, and a relay that defers or refuses mail, with a restart. One lead was always left, and the deferred mail came five minutes later.
- **Old books:** each of the three opened in the built server, took a new answer from every owner, and opened again.
- **Size:** handing over 5,000 owners took 0.1 s. With a greatest distance and the willing owners along one street, Progress took 0.4 s for 1,000 of them, and 3.4 s for 2,000.
- **Not tried:** the Dockerfile and out/backup, since this toolchain lacks the tool that writes them.

### Bugs
**1. An owner who has refused is listed again with no warning, if the name differs by a full stop or has two letters.**
- **Input:** Budi lists "PT. Mina Samudra", "H. Mansur" and "Oe" in Pluit, and records a refusal for each. Sari then lists "PT Mina Samudra", "H Mansur" and "Oe" there, at the same addresses.
- **Right answer:** her form shows each earlier entry as "Refused", as it does for "pt. mina samudra". NOTES.md says that whoever lists an owner is warned of similar names in that neighborhood, with the same name first. That's the only warning that a field worker gets, since only a lead is told of twins.
- **What it did:** no warning came at any letter of any of the three names. All three were saved and joined Sari's visits, so she's sent to owners who have said no.

**2. After a message has been dismissed on an owner's form, a reload empties the form.**
- **Input:** save a visit, and press "List an owner". "Hotel: nobody home." is still showing, and on a phone it covers the bar at the bottom, so press its ×. Choose Pluit and Shallow, type a name, an address, a phone number and directions, and reload.
- **Right answer:** the fields are as they were. README.md says that an owner's form keeps its typing through a reload, and it does if the message is left to go by itself, or is dismissed on the screen before.
- **What it did:** every field is blank, and a notice quotes the text, so it has to be entered again. The form for a correction goes back to its saved values. It's the same loss as in the second bug above, but "Use my location" is never pressed.

### For the owner to decide
Each was seen, and could hurt someone.
1. **Should removing a twin erase its no?** Ani agrees on one entry, and refuses eight days later on its twin. The lead's confirmation is refused with "Remove the extra entry", which doesn't mention the refusal. Once the lead has done so, Ani can be paired, and nothing in the book shows that she said no. NOTES.md allows this.
2. **Should a well that's listed twice count twice?** Ancol needs 2 pairs. Two shallow owners agree, and so does one deep owner, on two twin entries. Nobody is then marked as waiting, and the visit to another deep owner is a spare, though only that yes could make the second pair. NOTES.md allows this too.
3. **Should twins be looked for across neighborhoods?** One hotel was listed in Kapuk and in Kapuk Muara, with the same name, kind, address and position. The lead was told of no twin, and confirmed it in two pairs.
4. **Should "Use my location" take a rough location?** The phone said that it was only accurate to 3,000 m, and the form filled in the position with no warning. Two owners who were listed in that way were confirmed as 0 m apart, where the greatest distance was 500 m.
5. **Should a history keep the name under which each line was saved?** It shows people's present names, which they choose themselves. Once the first lead had given a real name, Sari renamed herself "Study lead", and her earlier "Agreed" was shown as saved by "Study lead". After she and Budi had swapped names, it was shown as Budi's.
6. **May a field worker change the name and address of an owner who has refused?** Sari changed both on Joko's entry. The refusal passed to the new name, and nothing in the book shows that Joko was asked. Only a lead may remove such an entry.
7. **Should a day to come back show its year?** On January 9, 2027, a card said "Come back Jan 5" for January 5, 2028. That reads as overdue, but the visit stays last in its group for a year.
