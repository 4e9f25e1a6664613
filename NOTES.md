# Notes

The screens call a faulty copy's fault a *bug*. The code calls it a *fault*, as the spec does.

## Rules that always hold
1. **The copies.** A round has as many faulty copies as its plan says. Each differs from the original, and from every other copy, on some allowed input.
2. **Secrecy.** Until a round closes, only its current host sees its faults, its par and that suite, or anyone else's cases. A tester learns about its faults only by spending a case.
3. **Cases.** A case is sent in its tester's own name, and is never changed or taken back. Nobody sends more in a day than the round allows, or any once it has ended or closed.
4. **Scores.** A round is scored on all of its cases, whichever day they were sent. A case with the wrong expected answer catches nothing, a tester scores each fault only once, and a fault that fewer testers caught scores more.
5. **What never changes.** Once a round is open, its rulebook, faults, days and rule for ties never change. Once it's closed, nor do its points or places. Handing it over, voiding it and restoring it change none of those, and none of its cases.
6. **Hosts.** Only a host opens a round. Only its current host hands it over, and only before it closes. Only that host closes it, or an admin once its days are up.
7. **Hosts don't play.** Nobody plays in a round that they host or have hosted, and nobody hosts one that they've played in.
8. **Drafts.** Only its author sees or changes a draft. However two tabs' edits of it are merged, no condition moves to another input.
9. **Void rounds.** Only a closed round is void, and only an admin voids or restores one. The leaderboard adds up exactly the closed rounds that aren't void.
10. **Joining.** Only an admin changes who may join. While that's by invitation only, nobody makes their own account.
11. **Names.** No change makes two accounts' names alike, even if both ask at once. Nobody's name changes how the words and figures around it read.
12. **Suites.** Every suite that's shown catches all the bugs that it's for, with allowed inputs and right answers, and has no case to spare.
13. **The map.** A click on it never changes an allowed value that was typed for the slider's input.

| Who | May see | May do |
|-|-|-|
| A visitor | The welcome screen, and whether anyone can join | Sign in, and join unless that's by invitation only |
| A tester | Each round's rulebook, who is playing, their own cases and what those exposed, all of a closed round, and the leaderboard | Send cases |
| A host | The same, their own drafts, and for the rounds that they now host, the faults, the cases and the names of those who could take over | Also write drafts, open rounds, and close or hand over their own. In rounds that they've never hosted they're a tester |
| An admin | What a host does, and everyone's email address. They see no more of an open round than a tester | Also invite people, give roles, disable accounts, choose who may join, close a round whose days are up, and void or restore a closed one |

## Other rules

### Drafts
- A rulebook has 1 to 3 inputs and up to 12 rules. An input's highest value is 1 to 100 above its lowest, and together the inputs allow at most 5,000 combinations.
- A new draft starts at 2 cases a day for 5 days, whatever its template.
- A draft can be saved with problems, but can't be opened until they're mended. One is a rule that can never apply. Another is two inputs' names, or two answers, that are alike, though a round that's already open takes each of its answers as it's written.
- Once a draft's rulebook has no problems, it shows the size of the short suite for every fault that it has room for, even if it asks for more faults than that.
- Three warnings don't keep a draft from opening:
  - It plants every fault that it has room for, so testers can work them all out.
  - It's easy, since a tester gets as many cases in all as that suite has, or more.
  - This device has unsaved changes to it, which the round would open without. The question before opening says so too.
- Unsaved changes stay on the host's device, even through a sign-out, until they press Save or Cancel. That doesn't end the changes in another tab whose editor is still open.
- On a wide screen, the editor's map stays in sight while rules are typed.

### Playing
- There's no timetable, and several rounds can be open at once.
- A dropped condition is all that one rule asks of one input, so both of its limits go.
- A round's days are counted from the moment that it opens, so they're the same in every time zone. Unused cases don't carry over.
- A wrong case uses up one of the day's, and its tester is told the right answer.
- A case that's refused costs nothing. It's a repeat if its tester has already sent it or got those inputs right, on any day.
- The slider on a tester's map follows its input's field whenever that holds an allowed value, and moving it sets the field. While the field is empty or not allowed, the map stays where it was, and a click fills the field in from it.

### Handing over
- A host can hand their round over even once its days are up, and it takes effect at once. They choose by name among all those who could take it, and no email address is shown. Anyone else is refused, with the reason.
- A round names its current host. If someone else opened it, its own screen adds "opened by" and that person's current name, also after the close.
- Until the close, someone who has handed a round over sees its rulebook, and is told why they can't play. It can be handed back to them.
- Someone who stops being a host loses the use of their drafts, but follows, closes and hands over the rounds that are theirs.

### Standings
- A round's testers are those who sent a case in it.
- A tester's "Cases needed" counts their cases, over all days and wrong ones too, up to the last that caught a fault new to them. It's 0 if they caught nothing.
- Testers who are equal in points and in cases needed share a place. A round that was opened before fewer cases won a tie goes by points alone, whenever it closes. Each round tells its testers which it does.
- A first place is a win if it scored anything. The leaderboard's own places go by points alone, and someone with only void rounds isn't listed.

### Results
- A closed round, void or not, opens on "Your round" for anyone who played, unless the link names another tab. Anyone else gets "Bugs", even from a link to "Your round".
- "Your round" lists a tester's cases as they were sent, each with its new bugs, "Nothing new", "Exposed nothing" or "Wrong answer". A wrong answer's remark counts all the bugs that the right one would have exposed, even those that its tester already had. Then comes the short suite for the faults that they missed, or if there are none, how their cases needed compare with par.
- A *short suite* for some faults keeps taking the allowed inputs that expose most of those still left, and on a tie the lowest first input, then second, then third. It then goes from first to last, and drops each case that the others still there make needless. Each case shows only the numbers of the faults that the suite is for.
- Par goes by the short suite for all the round's faults. The results have it as a headline, and that suite as a table and on the map.
- The first three survivors are explained in full, and the others are folded, as caught bugs are.
- A square on a bug's map has one pin, for the testers who did best there.
- Each colored map has a key to its answers, and up to seven answers have colors that are easy to tell apart. A bug's hatching never covers an answer's label.
- The search in "Cases" reads every cell as it's shown, including "None" and "(wrong)". Each word has to match, and part of a word will do, so "#1" also finds #12.
- The results of a round that was closed before its days were up say so, as in "Closed early, on day 2 of 5". That includes its last day.
- Voiding takes a reason of up to 200 characters that isn't blank. It's refused for a round that's already void, and restoring is refused for one that isn't.
- A void round's results stay readable, under the reason and the current name of the admin who voided it. The earlier rounds say "Void" in place of its winners. Restoring it leaves no notice.

### Names and accounts
- Two names, or two answers, are *alike* if they differ only in capitals, in their spacing or in characters that aren't drawn. Those are Unicode's default ignorable and format characters, and U+FFFC. U+2800 counts as a space.
- People can change the name that others see. Joining, inviting and renaming refuse a name that's like another account's, even a disabled or invited one's, with "That name is taken."
- Accounts whose names were saved before they counted as alike keep them exactly as they are, or take a free one. They can't respell them.
- A name is saved as it was typed, and shown without the direction controls U+202A to U+202E and U+2066 to U+2069. Only its owner's form for changing it has them.
- Names in a list go from left to right, whatever their scripts.
- An admin who is added at start-up gets the first free name of "Admin", "Admin 2", and so on.
- An address can't join if it differs from another account's only in capitals or by a tag, which is the part from its first + up to the @. Disabled and invited accounts count. An admin may invite such an address.
- Withdrawing an invitation frees its name and its mailbox.
- Someone who is joining hears that a name or a mailbox is taken only once they've entered the right code.
- A site starts with "Anyone can join". Under "Invitation only", visitors are told to ask for an invitation, no code is mailed, and a code that was mailed earlier is refused.
