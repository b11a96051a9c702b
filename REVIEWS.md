# Reviews

## January 8, 2027, of f60dee2
Two bugs were found. In the examples, today is March 1.

### What was tried
- **The built server, against a separate model:** 80 random neighborhoods, with and without a greatest distance, and with late visits, withdrawals and confirmations. Suggestions, waiting, dates and the visits that complete a pair all agreed.
- **Callers:** a visitor, a researcher and a colleague on nine screens, two confirmations racing two withdrawals, and a disabled lead's invitation. Nothing leaked, and no bad pair was left.
- **Restarts:** a kill, other values of ADMIN_EMAIL, and a data file cut short. After a clean stop, the server refuses that file. After a kill, it warns and starts with what's left.
- **Size:** with 2,000 willing owners in one neighborhood, the pairs and the visits each took under a second.
- **The page, in scenes:** lost replies, no signal, reloads, a colleague's change while a form is open, odd names and positions, the sheet, and a phone's width.

### Bugs
**1. An owner who has said no twice can be paired on a yes from between the two.**
- **Input:** A's refusal of February 18 is saved. A agrees on February 24, which Sari notes on paper. On February 28 A withdraws, and the lead tries to record that. Then Sari saves the yes, with its day. Deep X has agreed too.
- **Right answer:** the book takes the no of February 28, and A isn't paired. NOTES.md says that an owner who has agreed can always withdraw, and that "a refusal or a withdrawal is never undone by a visit of an earlier day". The older yes is refused if the same no is recorded for an owner who had no answer in the book.
- **What it did:** the lead's form offers only "Agreed" and "Thinking it over". Sent directly, a withdrawal and a refusal both get "This owner has already said no, so only a change of mind can be recorded." Sari's yes is then accepted with no warning, and the lead can confirm A and X. A's history has nothing of February 28. The yes is also accepted if the first no was a withdrawal.

**2. After "Use my location" fails, a reload empties an owner's form.**
- **Input:** on "List an owner", choose Shallow, and type a name, an address, a phone number and directions. Press "Use my location" on a phone that won't say, or that's outside the study's area. Reload, as one might after allowing the location.
- **Right answer:** the fields are as they were. README.md says that an owner's form keeps its typing through a reload, and it does if the button wasn't pressed, or worked.
- **What it did:** those fields are blank, and Shallow isn't chosen. A notice quotes the text run together, as "Siti Jl. B 7 0812 Blue gate", so it has to be typed again. With a phone that won't say, the same happens after a closed tab, and the form for a correction goes back to its saved values.

### For the owner to decide
Each was seen, and could hurt someone. Most follow from a rule or a gap that NOTES.md or README.md gives.
1. **Should a yes replace a no of the same day?** A refusal of February 27 is saved, and then a yes of February 27. The owner counts as willing, with no warning, though the yes may be that morning's paper note.
2. **Should an old yes outrank a later "Thinking it over"?** That's saved for February 28, and then a yes of February 24. The owner counts as willing, though their last word wasn't yes. NOTES.md doesn't mention this case.
3. **Should an older visit erase a day to come back?** A visit of February 28 sets March 10. Then "Nobody home" is saved for February 24. March 10 is gone from the card, and the history never had it. A refusal of February 20, saved in its place, takes the owner off the visits altogether.
4. **Should a wrong day be correctable?** A yes of February 26 is left at today by mistake. It can't be recorded again, and after a withdrawal that's left at today, the true day is refused. So the owner can wait behind those who agreed later. Only a made-up withdrawal of February 26 or before gets round that.
5. **Should every paper visit get a line in the history?** Once a yes of February 28 is saved, "Nobody home" or a refusal of February 24 can't be. Nor can a yes from before a saved no.
6. **Is it enough to catch only addresses that are written alike?** One hotel was listed at "Jl. Pluit Raya 12" and at "Jalan Pluit Raya 12". Both entries were paired with no warning, and one pair stayed after the other entry withdrew.
7. **May a field worker find where a colleague's owner lives, to about 110 m?** With a greatest distance of 500 m, Sari moved an undecided owner of her own over 196 squares, and watched when that visit "could complete a pair". The middle of those squares was exactly that of Budi's owner.
