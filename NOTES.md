# Notes

The screens call a faulty copy's fault a *bug*. The code calls it a *fault*, as the spec does.

## Open questions
- **Do testers see the original rulebook?** The spec hides only the faults and the cases, so they do.
  The game is to choose inputs well, and to work out the answer without a slip.
- **May the host see the faults of an open round?** Yes, with everyone's cases, since that helps them
  decide when to close it. In return they can't play in it.
- **Should anyone be able to join?** Today they can, so one person with two email addresses gets two
  sets of cases. For a contest with prizes, turn that off in share/joining.stet, and invite people.
- **Does "weekly" mean a fixed timetable?** Not here. A round lasts seven days unless its host says
  otherwise, and several can be open at once.
- **May a host plant every fault that a rulebook has room for?** Today they may, and the blank template
  does. Nothing is then left to chance, so a tester can work out all the faults from the rulebook.

## Rules that always hold
1. Every faulty copy differs from the original on some allowed input.
2. No two copies in a round give the same answers everywhere.
3. A case with the wrong expected answer catches nothing.
4. A tester scores each fault only once, however many of their cases expose it.
5. A fault that fewer testers caught scores more.
6. Until a round closes, no tester sees its faults or another tester's cases.
7. Nobody sends more cases in a day than the round allows, or any once it has ended or closed.
8. A case is sent in its tester's own name, and is never changed or taken back.
9. Nobody plays in a round that they host.
10. Once a round is open, its rulebook and its faults never change. Once it's closed, nor do its scores.
11. Only a host opens a round, and only its own host closes it. An admin may too, once its days are up.
12. Only its author sees or changes a draft.
13. A round is scored on all of its cases, whichever day they were sent.
14. A round has as many faults as its plan says.

| Who | May see | May do |
|-|-|-|
| A visitor | The welcome screen | Join, and sign in |
| A tester | Each round's rulebook, who is playing, their own cases and what those exposed, all of a closed round, and the leaderboard | Send cases |
| A host | The same, their own drafts, and the faults and cases of their own rounds | Also write drafts, and open and close their own rounds. In other rounds they're a tester |
| An admin | What a host does, and everyone's email address. They see no more of an open round than a tester | Also invite people, give roles, disable accounts, and close a round whose days are up |

## Other rules
- A rulebook has 1 to 3 inputs and up to 12 rules. The first rule that matches gives the answer, and a last line gives it if none does.
- An input's highest value is 1 to 100 above its lowest, and together the inputs allow at most 5,000 combinations.
- A draft can be saved with problems, such as a rule that can never apply, but can't be opened until they're mended.
- Unsaved changes to a draft stay on the host's device, even through a sign-out, until they press Save or Cancel.
- It's a problem if two inputs' names, or two answers, differ only in capitals, in their spacing or in characters that aren't drawn.
- A fault moves one boundary by 1, or drops one rule's whole condition on one input. They're drawn at random when the round opens.
- A round's days are counted from the moment that it opens, so they're the same in every time zone. Unused cases don't carry over.
- A wrong case still uses up one of the day's, and its tester is told the right answer.
- A case is refused, and costs nothing, if its inputs aren't allowed, its answer isn't in the rulebook, or its tester has already sent it or got those inputs right, on any day.
- A catch scores 10 points, and 5 more for each tester who missed that fault. A tester is anyone who sent a case in the round.
- A square on a bug's map has one pin, for the testers who did best there. The table of cases has everyone's.
- Equal scores share a place. The leaderboard adds up the closed rounds, and a first place counts as a win if it scored anything.
- People can change the name that others see, and two people may have the same one.
- Someone who stops being a host loses the use of their drafts, but still follows and closes the rounds that they opened.
