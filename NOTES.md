# Notes

The screens call a faulty copy's fault a *bug*. The code calls it a *fault*, as the spec does.

## Open questions
The first three let someone win unfairly while every rule below holds, so settle them before a release.
- **Should anyone be able to join?** Today they can, and one mailbox gives any number of accounts, as
  ann+1@ and ann+2@. Each gets its own cases to scout with. Each also counts as a tester who missed
  the faults, so three that catch nothing can change who wins. To invite people instead, turn joining
  off in share/joining.stet.
- **May the host see the faults of an open round?** Today they do, with everyone's cases and scores,
  and can't play in it. But they can tell a friend, close it while that friend leads, and open as many
  rounds as they like, which all count on the leaderboard. Demoting them leaves them their open rounds,
  and nobody can cancel one. The other way is to hide the faults from hosts too, close a round only once
  its days are up, and let an admin void one.
- **May a round be easy enough to solve from its rulebook?** Today it may. A tester can list every fault
  that could have been planted, and 13, 15 or 17 of their 21 cases catch them all in the three full
  templates, so careful testers tie. The blank one plants all three that it has room for, so nothing
  is secret. The other way is fewer cases in the templates, and refusing a plan that plants every fault.
- **Do testers see the original rulebook?** The spec hides only the faults and the cases, so they do.
  The game is to choose inputs well, and to work out the answer without a slip.
- **Does "weekly" mean a fixed timetable?** Not here. A round lasts seven days unless its host says
  otherwise, and several can be open at once.
- **Must names differ?** Not today, so anyone can appear in the results as a rival, or as "Admin".
- **May an admin play?** Today they may, though they can disable a rival partway through a round.

## Rules that always hold
1. Every faulty copy differs from the original on some allowed input.
2. No two copies in a round give the same answers everywhere.
3. A case with the wrong expected answer catches nothing.
4. A tester scores each fault only once, however many of their cases expose it.
5. A fault that fewer testers caught scores more.
6. Until a round closes, no tester sees its faults or another tester's cases.
7. Nobody sends more cases in a day than the round allows, or any once it has ended or closed.
8. A case is sent in its tester's own name, and is never changed or taken back.
9. Nobody plays in a round that they host.
10. Once a round is open, its rulebook and its faults never change. Once it's closed, nor do its scores.
11. Only a host opens a round, and only its own host closes it. An admin may too, once its days are up.
12. Only its author sees or changes a draft.
13. A round is scored on all of its cases, whichever day they were sent.
14. A round has as many faults as its plan says.
15. However two tabs' edits of a draft are merged, no condition moves to another input.

| Who | May see | May do |
|-|-|-|
| A visitor | The welcome screen | Join, and sign in |
| A tester | Each round's rulebook, who is playing, their own cases and what those exposed, all of a closed round, and the leaderboard | Send cases |
| A host | The same, their own drafts, and the faults and cases of their own rounds | Also write drafts, and open and close their own rounds. In other rounds they're a tester |
| An admin | What a host does, and everyone's email address. They see no more of an open round than a tester | Also invite people, give roles, disable accounts, and close a round whose days are up |

## Other rules
- A rulebook has 1 to 3 inputs and up to 12 rules. The first rule that matches gives the answer, and a last line gives it if none does.
- An input's highest value is 1 to 100 above its lowest, and together the inputs allow at most 5,000 combinations.
- A draft can be saved with problems, such as a rule that can never apply, but can't be opened until they're mended.
- Unsaved changes to a draft stay on the host's device, even through a sign-out, until they press Save or Cancel.
- It's a problem if two inputs' names, or two answers, differ only in capitals, in their spacing or in characters that aren't drawn.
- A fault moves one boundary by 1, or drops one rule's whole condition on one input. They're drawn at random when the round opens.
- A round's days are counted from the moment that it opens, so they're the same in every time zone. Unused cases don't carry over.
- A wrong case still uses up one of the day's, and its tester is told the right answer.
- A case is refused, and costs nothing, if its inputs aren't allowed, its answer isn't in the rulebook, or its tester has already sent it or got those inputs right, on any day.
- A catch scores 10 points, and 5 more for each tester who missed that fault. A tester is anyone who sent a case in the round.
- A square on a bug's map has one pin, for the testers who did best there. The table of cases has everyone's.
- Equal scores share a place. The leaderboard adds up the closed rounds, and a first place counts as a win if it scored anything.
- People can change the name that others see.
- Someone who stops being a host loses the use of their drafts, but still follows and closes the rounds that they opened.
