# Reviews

## 2027-01-08, of eeb77cd

I found four bugs, all in how text is compared or shown. None changes a score, loses data or gives a secret away.

### Bugs, worst first

1. **A tester can take a name that looks exactly like someone else's.**
   - Input: Hue has an account. At "Your account", someone else pastes "Hue" followed by U+FFFC or U+2800. U+FFF9 works too, as does U+202E followed by "euH".
   - Right answer: "That name is taken.", as for "Hue" followed by U+200B. NOTES.md says that names which differ only in spacing or in characters that aren't drawn are alike (rule 21). These aren't look-alike letters, which it allows.
   - What happened: each was accepted, and in Chromium the standings had five rows that read "Hue". If the second account is a host's, "Hand over" lists "Hue" twice, and the wrong choice gives away the round and its bugs.
   - Answers have the same fault. A draft with "Pass" and "Pass" + U+FFFC has no problems and opens. A tester who chooses the first where the second applies loses a case for a wrong answer.
2. **A tester's name can turn everyone's results backwards.**
   - Input: Bo renames himself "Bo" followed by U+202E, and sends 12 "Pass" in "From scratch". The round is closed, and anyone opens "Bugs".
   - Right answer: "Bo came closest, 3 steps away at Score 12.", or else the name is refused. One person's name shouldn't change the figures that others read.
   - What happened: Chromium drew "Bo.21 erocS ta yawa spets 3 ,tsesolc emac".
3. **The search in a round's "Cases" says "No results" for inputs and bugs that are in the table.**
   - Input: in "From scratch", Bo sends 12 "Pass" and Hue sends 5 "Fail", whose row shows "#3". Close the round, open "Cases", and search for `12` or `#3`.
   - Right answer: that row, as a search for `Pass` or `Bo` gives. Nothing says that some columns aren't searched.
   - What happened: "No results. Try other words, or fewer filters." So it seems that nobody tried 12, or caught bug 3.
4. **A name or a reason can be blank.**
   - Input: U+200E alone, as a name or as the reason for voiding.
   - Right answer: it's refused, as spaces are. NOTES.md asks for a reason "that isn't blank".
   - What happened: both were accepted. The results said "Won by" with nothing after it, and the void notice showed no reason. A draft with that as an answer has no problems either.

### Known gaps, for the owner to decide

README.md or NOTES.md allows each of these. I tried them, and each could hurt someone.

- **A second account changes the scores.** a.nn@ joined beside ann@, and some providers deliver both to one inbox. Ann led Bo by 30 to 15. One case from a third account, which caught only Bo's bug, made that 40 to 15. That account could be called "Ann" with a Cyrillic A. Should a new site start as "Invitation only"?
- **A host can shut a rival out.** Hal handed a round to Hue, who wasn't asked, and she handed it straight back. Her cases were then refused. Should a hand-over have to be accepted?
- **A disabled host's round is stuck.** An admin could neither close it nor hand it over. That lasts until its days are up, which can take 14, unless the host is enabled again.
- **The "easy" warning can be missing.** "Car hire desk" says that 17 cases catch every possible bug, and 16 do. So with 4 cases a day for 4 days, it gets no warning. The other three templates' suites are the shortest.

### What else I tried

All of this was on the built server and in Chromium, or in scenes, and found nothing.

- Calls by strangers and by the wrong role, malformed cases, and inviting an address that has an account.
- 30 races of two hand-overs, a close and the new host's first case. A hand-over whose reply was lost, and which was handed back before a restart. A hand-over while "Close the round" was being confirmed.
- A restart, a second server on the same data, and a journal cut short. The last two are refused, with the reason.
- The number of possible bugs against a model of my own, for the templates and 110 random rulebooks.
- Two tabs that merge to no inputs, to four, or to a new order of rules. Limits such as "2.5" and "3-". An unsaved draft, with another host signing in on that browser. Back and Forward between rounds.
- Whether live updates tell a tester that a rival has sent another case. They don't.
- The largest rulebook, with limits of ±9,999 and the longest texts, on a phone too. With 150 testers and 1,500 cases, the results opened in under a second. A name of 100 Ws pushes its owner's "Sign out" off a wide screen, until they scroll.
