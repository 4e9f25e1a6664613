# Reviews

## 2027-01-08, of eeb77cd

I found four bugs, all in how text is compared or shown. None changes a score, loses data or gives a secret away.

### Bugs, worst first

1. **A tester can take a name that looks exactly like someone else's.**
   - Input: Hue has an account. At "Your account", someone else pastes "Hue" followed by U+FFFC or U+2800. U+FFF9 works too, as does U+202E followed by "euH".
   - Right answer: "That name is taken.", as for "Hue" followed by U+200B. NOTES.md says that names which differ only in spacing or in characters that aren't drawn are alike (rule 21). These aren't look-alike letters, which it allows.
   - What happened: each was accepted, and in Chromium the standings had five rows that read "Hue". If the second account is a host's, "Hand over" lists "Hue" twice, and the wrong choice gives away the round and its bugs.
   - Answers have the same fault. A draft with "Pass" and "Pass" + U+FFFC has no problems and opens. A tester who chooses the first where the second applies loses a case for a wrong answer.
2. **A tester's name can turn everyone's results backwards.**
   - Input: Bo renames himself "Bo" followed by U+202E, and sends 12 "Pass" in "From scratch". The round is closed, and anyone opens "Bugs".
   - Right answer: "Bo came closest, 3 steps away at Score 12.", or else the name is refused. One person's name shouldn't change the figures that others read.
   - What happened: Chromium drew "Bo.21 erocS ta yawa spets 3 ,tsesolc emac".
3. **The search in a round's "Cases" says "No results" for inputs and bugs that are in the table.**
   - Input: in "From scratch", Bo sends 12 "Pass" and Hue sends 5 "Fail", whose row shows "#3". Close the round, open "Cases", and search for `12` or `#3`.
   - Right answer: that row, as a search for `Pass` or `Bo` gives. Nothing says that some columns aren't searched.
   - What happened: "No results. Try other words, or fewer filters." So it seems that nobody tried 12, or caught bug 3.
4. **A name or a reason can be blank.**
   - Input: U+200E alone, as a name or as the reason for voiding.
   - Right answer: it's refused, as spaces are. NOTES.md asks for a reason "that isn't blank".
   - What happened: both were accepted. The results said "Won by" with nothing after it, and the void notice showed no reason. A draft with that as an answer has no problems either.

### Known gaps, for the owner to decide

README.md or NOTES.md allows each of these. I tried them, and each could hurt someone.

- **A second account changes the scores.** a.nn@ joined beside ann@, and some providers deliver both to one inbox. Ann led Bo by 30 to 15. One case from a third account, which caught only Bo's bug, made that 40 to 15. That account could be called "Ann" with a Cyrillic A. Should a new site start as "Invitation only"?
- **A host can shut a rival out.** Hal handed a round to Hue, who wasn't asked, and she handed it straight back. Her cases were then refused. Should a hand-over have to be accepted?
- **A disabled host's round is stuck.** An admin could neither close it nor hand it over. That lasts until its days are up, which can take 14, unless the host is enabled again.
- **The "easy" warning can be missing.** "Car hire desk" says that 17 cases catch every possible bug, and 16 do. So with 4 cases a day for 4 days, it gets no warning. The other three templates' suites are the shortest.

### What else I tried

All of this was on the built server and in Chromium, or in scenes, and found nothing.

- Calls by strangers and by the wrong role, malformed cases, and inviting an address that has an account.
- 30 races of two hand-overs, a close and the new host's first case. A hand-over whose reply was lost, and which was handed back before a restart. A hand-over while "Close the round" was being confirmed.
- A restart, a second server on the same data, and a journal cut short. The last two are refused, with the reason.
- The number of possible bugs against a model of my own, for the templates and 110 random rulebooks.
- Two tabs that merge to no inputs, to four, or to a new order of rules. Limits such as "2.5" and "3-". An unsaved draft, with another host signing in on that browser. Back and Forward between rounds.
- Whether live updates tell a tester that a rival has sent another case. They don't.
- The largest rulebook, with limits of ±9,999 and the longest texts, on a phone too. With 150 testers and 1,500 cases, the results opened in under a second. A name of 100 Ws pushes its owner's "Sign out" off a wide screen, until they scroll.

## 2027-01-08, of 0382df9

The code is the same as in the review above, whose findings still stand. I looked where it didn't, and found two small bugs. Neither loses saved data or gives a secret away.

### Bugs, worst first

1. **A click on the map throws away the third input that a tester has typed, which can cost them a case.**
   - Input: in a round of "Car hire desk", type 3 in "Car class" while the other two fields are empty. Click the map at Age 24, Penalty points 0. Choose "Decline", and send the case.
   - Right answer: the case is 24, 0, 3, which rule 2 declines. The map's slider follows a typed "Car class" when all three fields are filled in, and so should here.
   - What happened: the slider stayed at 1, and the click changed the field from 3 to 1. The case went as 24, 0, 1, and was spent on "Wrong answer, so it caught nothing. By rule 5, it's “Deposit”." Likewise, with 49, 6, 4 in the fields, emptying "Age" sends the map back to class 1 while the field still says 4.
2. **Turkish words that differ only in capitals count as different.**
   - Input: "Yıldız" has an account, and an admin invites "YILDIZ". Or "Ali" has one, and they invite "ALİ". Or a draft has the answers "Kaldı" and "KALDI".
   - Right answer: "That name is taken.", and for the draft, that the answer is written in two ways. NOTES.md says so of texts that differ only in capitals (rule 21), and "STRAUSS" is refused beside "Strauß".
   - What happened: both names were accepted, and the draft had no problems.

### For the owner to decide

- **A round can be opened without its host's unsaved changes, and nothing reminds them.** Hal edited "Parcel post", changed an answer and the story, and pressed the browser's Back. The draft's screen showed the saved rulebook, and neither it nor "Plant the bugs and open the round?" mentioned his changes. The round opened without them, for good. They stay on his device, as NOTES.md says, but only show at the old editor's address, which nothing links to any more. Should opening warn him?
- **One inbox gets a second account by respelling its domain.** x@bücher.de and x@xn--bcher-kva.de both joined, though the app mailed both codes to the very same address. README.md's gap on two addresses covers this, but here it doesn't depend on the mail provider.

### What else I tried

All of this was on the built server and in Chromium, and found nothing but the one quibble below.

- 48 random runs of 22 steps in the editor, against a model: adding, removing, moving and typing, mixed with reloads, Back, Save and Cancel. Also being demoted or signed out in mid-edit, and two tabs of one browser with unsaved changes.
- The counts, ranges, closest misses and maps of 193 bugs in 30 random rulebooks, against a model of my own.
- The case form with "12.5", "1e1", "13-" and a 23-digit number, and half filled in across a reload, Back and a link. Clicks at the map's corners, and a tap on a phone in dark mode.
- 60 testers and 60 closed rounds, with sorting, and filtering by names that have commas, colons and quotes. The quibble: choosing 50 rows a page for 30 testers' standings removes the control that would undo it.
- Joining with a short password or a taken name and then mending it, and with an earlier code. Inviting again, and disabling someone who is invited. A new ADMIN_EMAIL under "Invitation only", and one that's already a member's.
- A mail relay that refuses, defers or hangs on some addresses, one that's down across a crash, and none at all.
- Killing the server while 20 testers each sent 14 cases at once. No acknowledged case was lost, and nobody passed the day's limit.
- Back after signing out, and what the server's own drawing of a round's screen holds for a tester and a visitor. Bad addresses, and other time zones and languages.
- Speed: the slowest of 25 large drafts was reviewed in 0.1 s. With 60 tabs following a 1,000-case round's results, a case in another round still took 5 ms.

I couldn't try the Dockerfile or a backup, since `stet deploy docker` needs a tool that isn't installed here. `stet release` passed, but for a like reason couldn't verify.
