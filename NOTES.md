# Notes

The screens call a faulty copy's fault a *bug*. The code calls it a *fault*, as the spec does.

## Open questions
- **Should a name, an answer or a reason be refused if it has only characters that count as nothing or
  as a space?** U+2800 alone, or U+202E alone, is accepted and shows as a blank. The rule for those
  characters is only used to compare texts, so one account at most can take such a name.
- **Should Turkish words that differ only in capitals be alike?** "Yıldız" and "YILDIZ" count as
  different, since capitals go by Unicode's default rules. Pairing them would also pair ı with i.

## Rules that always hold
1. Every faulty copy differs from the original on some allowed input.
2. No two copies in a round give the same answers everywhere.
3. A case with the wrong expected answer catches nothing.
4. A tester scores each fault only once, however many of their cases expose it.
5. A fault that fewer testers caught scores more.
6. Until a round closes, no tester sees its faults or another tester's cases.
7. Nobody sends more cases in a day than the round allows, or any once it has ended or closed.
8. A case is sent in its tester's own name, and is never changed or taken back.
9. Nobody plays in a round that they host or have hosted, and nobody hosts one that they've played in.
10. Once a round is open, its rulebook and its faults never change. Once it's closed, nor do its points or places.
11. Only a host opens a round, and only its current host closes it. An admin may too, once its days are up.
12. Only its author sees or changes a draft.
13. A round is scored on all of its cases, whichever day they were sent.
14. A round has as many faults as its plan says.
15. However two tabs' edits of a draft are merged, no condition moves to another input.
16. A tester learns about an open round's faults only by spending a case.
17. The leaderboard adds up exactly the closed rounds that aren't void.
18. Only a closed round is void. Voiding and restoring never change its faults, cases or scores.
19. Only an admin voids a round, restores one, or changes who may join.
20. While joining is by invitation only, nobody makes their own account.
21. No change makes two accounts' names alike, even if both ask at once.
22. Every suite that's shown catches all the bugs that it's for, with allowed inputs and right answers, and has no case to spare.
23. Until a round closes, only its current host sees its par or that suite.
24. Only a round's current host hands it over, and only before it closes.
25. Handing over changes nothing of a round's rulebook, bugs, days, rule for ties or cases.
26. A click on the map never changes an allowed value that was typed for the slider's input.
27. Nobody's name changes how the words and figures around it read.

| Who | May see | May do |
|-|-|-|
| A visitor | The welcome screen, and whether anyone can join | Sign in, and join unless that's by invitation only |
| A tester | Each round's rulebook, who is playing, their own cases and what those exposed, all of a closed round, and the leaderboard | Send cases |
| A host | The same, their own drafts, and for the rounds that they now host, the faults, the cases and the names of those who could take over | Also write drafts, open rounds, and close or hand over their own. In rounds that they've never hosted they're a tester |
| An admin | What a host does, and everyone's email address. They see no more of an open round than a tester | Also invite people, give roles, disable accounts, choose who may join, close a round whose days are up, and void or restore a closed one |

## Other rules
- Testers see the original rulebook. There's no timetable, and several rounds can be open at once.
- A rulebook has 1 to 3 inputs and up to 12 rules. The first rule that matches gives the answer, and a last line gives it if none does.
- An input's highest value is 1 to 100 above its lowest, and together the inputs allow at most 5,000 combinations.
- A draft can be saved with problems, such as a rule that can never apply, but can't be opened until they're mended.
- A new draft starts at 2 cases a day for 5 days, whatever its template.
- A draft that plants every fault that it has room for gets a warning, since testers can work them all out. It can still be opened.
- Once a draft's rulebook has no problems, it shows the size of the short suite for every fault that it has room for, even if it asks for more faults than that. If a tester gets that many cases or more in all, the host is warned that the round is easy. It can still be opened.
- On a wide screen, the editor's map stays in sight while rules are typed.
- Unsaved changes to a draft stay on the host's device, even through a sign-out, until they press Save or Cancel. That doesn't end the changes in another tab whose editor is still open.
- While a device has unsaved changes to a draft, that draft's screen and the question before opening say so there. It can still be opened, without them.
- It's a problem if two inputs' names, or two answers, differ only in capitals, in their spacing or in characters that aren't drawn. Those are Unicode's default ignorable and format characters, and U+FFFC. U+2800 counts as a space. A round that's already open plays on with its answers as they are.
- A fault moves one boundary by 1, or drops one rule's whole condition on one input. They're drawn at random when the round opens.
- A round's days are counted from the moment that it opens, so they're the same in every time zone. Unused cases don't carry over.
- The slider on a tester's map follows its input's field whenever that holds an allowed value, and moving it sets the field. While the field is empty or not allowed, the map stays where it was, and a click fills the field in from it.
- A wrong case still uses up one of the day's, and its tester is told the right answer.
- A case is refused, and costs nothing, if its inputs aren't allowed, its answer isn't in the rulebook, or its tester has already sent it or got those inputs right, on any day.
- A catch scores 10 points, and 5 more for each tester who missed that fault. A tester is anyone who sent a case in the round.
- A square on a bug's map has one pin, for the testers who did best there. The table of cases has everyone's.
- The search in "Cases" reads every cell as it's shown, including "None" and "(wrong)". Each word has to match, and part of a word will do, so "#1" also finds #12.
- Each colored map has a key to its answers, and up to seven answers have colors that are easy to tell apart. A bug's hatching never covers an answer's label.
- The first three survivors are explained in full, and the others are folded, as caught bugs are.
- A tester's "Cases needed" counts their cases, over all days and wrong ones too, up to the last that caught a fault new to them. It's 0 if they caught nothing.
- A round's standings go by points, and then by fewer cases needed. Testers who are equal in both share a place. A round that was opened before that rule goes by points alone, whenever it closes. Each round tells its testers which it does.
- A first place is a win if it scored anything. The leaderboard's own places go by points alone, and someone with only void rounds isn't listed.
- A *short suite* for some faults keeps taking the allowed inputs that expose most of those still left, and on a tie the lowest first input, then second, then third. It then goes from first to last, and drops each case that the others still there make needless. Each case shows only the numbers of the faults that the suite is for.
- A round's *par* is the size of the short suite for its faults. The results have it as a headline, and the suite as a table and on the map.
- A closed round, void or not, opens on "Your round" for anyone who played, unless the link names another tab. Anyone else gets "Bugs", even from a link to "Your round".
- "Your round" lists a tester's cases as they were sent, each with its new bugs, "Nothing new", "Exposed nothing" or "Wrong answer". A wrong answer's remark counts all the bugs that the right one would have exposed, even those that its tester already had. Then comes the short suite for the faults that they missed, or if there are none, how their cases needed compare with par.
- Until a round is closed, even once its days are up, its host can hand it over, which takes effect at once. They choose by name among the other hosts and admins who aren't disabled, have accepted their invitation and haven't played in it. Anyone else is refused, with the reason. No email address is shown.
- A round names its current host. If someone else opened it, its own screen adds "opened by" and that person's current name, also after the close.
- Until the close, someone who has handed a round over sees its rulebook, and is told why they can't play. It can be handed back to them. An admin who handed it over can still close it once its days are up.
- The results of a round that was closed before its days were up say so, as in "Closed early, on day 2 of 5". That includes its last day.
- Voiding takes a reason of up to 200 characters that isn't blank. It's refused for a round that isn't closed or is already void, and restoring is refused for one that isn't void.
- A void round's results stay readable, under the reason and the current name of the admin who voided it. The earlier rounds say "Void" in place of its winners. Restoring it leaves no notice.
- People can change the name that others see. Joining, inviting and renaming refuse a name that another account has, even a disabled or invited one, with "That name is taken." Names are compared as a rulebook's answers are.
- A name is saved as it was typed, and shown without the direction controls U+202A to U+202E and U+2066 to U+2069. Only its owner's form for changing it has them.
- Names in a list go from left to right, whatever their scripts.
- A look-alike letter, such as a Cyrillic A, makes a different name.
- Accounts whose names were already alike, or became so when that rule changed, keep them exactly as they are, or take a free one. They can't respell them. Withdrawing an invitation frees its name and its mailbox.
- An admin who is added at start-up gets the first free name of "Admin", "Admin 2", and so on.
- An address can't join if it differs from another account's only in capitals or by a tag, which is the part from its first + up to the @. Disabled and invited accounts count. An admin may still invite such an address.
- Someone who is joining hears that a name or a mailbox is taken only once they've entered the right code.
- A site starts with "Anyone can join". Under "Invitation only", visitors are told to ask for an invitation, no code is mailed, and a code that was mailed earlier is refused.
- Someone who stops being a host loses the use of their drafts, but still follows, closes and hands over the rounds that are theirs.
