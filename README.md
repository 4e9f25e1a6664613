# Catch the Planted Bugs

A weekly contest for testers, written in Stet. A host writes a small decision table, and the app makes secret copies of it, each with a boundary shifted or a condition dropped. Testers spend a few cases a day, and learn only how many copies each one exposed. When the host closes the round, rare catches score more, and each surviving bug is explained and drawn on a map of the inputs. Fewer cases win a tie, and each tester is shown what their cases did and what would have caught the rest. A host who is going away can hand their round to another. NOTES.md has the rules in full.

## Starting it

    stet build
    ADMIN_EMAIL=you@example.com ADMIN_PASSWORD=… SMTP=log tmp/main

Open http://127.0.0.1:8080, sign in, and go to Hosting, which has rulebooks to start from. Anyone can join as a tester, with a code that's mailed to them, and `SMTP=log` prints that mail. At People, an admin chooses "Anyone can join" or "Invitation only", makes others hosts, and can demote or disable any other admin. They void or restore a closed round on its own screen.

    stet run --watch                  # serves it at http://127.0.0.1:8081 while you work on it
    stet prove --thorough             # proves the claims
    stet test --thorough --scripts    # needs Node 22.15 or later, Chromium and Python 3

## What's proved

The proofs are about what the server saves and replies. How the page shows it is only tested. A *fault* is what the screens call a bug.

For every change that the server can make to its data (src/state.stet):
- Every faulty copy differs from its round's rulebook, and from each other copy, on some allowed input. It has one boundary moved by 1 or one condition dropped, and no other slip.
- When a round closes, each tester gets one score, from all their cases on all days. Each fault that they caught counts once, at 10 points and 5 more for each tester who missed it. A case with the wrong expected answer catches nothing.
- If fewer cases win the round's ties, each score is saved with its tester's true *cases needed*: their cases up to the last that caught something new.
- An opened round's rulebook, faults and rule for ties never change. Nor do a closed round's cases or scores, even when it's voided or restored.
- Only a host opens a round. Only its current host closes it, or an admin once its days are up.
- Only its current host hands a round over, only before it closes, and never to someone who has sent a case in it. Nothing else of the round changes, and it remembers who has hosted it.
- Testers only add cases in their own name, and never change or remove one. They do so within the day's limit, while the round is open, and never in a round that they host or have hosted.
- Only its author changes a draft.
- Only an admin voids a round, restores one, or changes who may join. A round is only voided once it's closed, and in that admin's own name.
- No change gives an account a name that the app counts as another's. Which names count as the same is only tested, and some that look the same get through, as described under Limits.

For opening and playing a round:
- A rulebook answers by its first rule that matches, or else by its last line.
- When the editor's grid is turned into a rulebook, each condition goes to the input that it names. The rest of saving a draft is only tested, including loading the grid and merging two tabs' edits.
- A round's faults are planted from a seed of 64 bits, which is drawn at random as it opens. That the planting makes use of every bit is only tested.
- In every new round, fewer cases win a tie.
- A case is taken if, and only if, the round is open, its tester has never hosted it and has a case left that day, its inputs and answer are in the rulebook, and it isn't a repeat. A repeat is a case that they've already sent, or inputs that they've already got right. It's saved as it was sent.
- A tester is told the true number of copies that each case exposed, how many of those were new to them, and how many of the day's cases they have left. Their total counts each fault once.

For handing over, closing and voiding:
- A round's host can hand it over until it closes, to any other host or admin who isn't disabled, has accepted their invitation and hasn't played in it. That person becomes its host, and no fault, case or other round changes. Every other hand-over is refused and changes nothing. The reason given is only tested.
- Only the round's host gets the list to choose from, and everyone on it could take the round. That nobody is missing from it is only tested.
- Whoever may close a round isn't refused.
- A round counts as closed early if, and only if, its saved closing time is before its days were up. That the true time is saved, and that the results then say "Closed early" with the right day, is only tested.
- An admin can void any closed round that isn't void, and restore any that is. The reason is saved as it was sent.

For a round's results, and the leaderboard:
- Everyone gets a closed round's results, and only its current host gets them sooner.
- They have all the round's faults. The survivors are exactly those that no case caught.
- They list every case, with its tester and its day.
- A closed round's standings have each saved score, with the right place and whether it won. Places go by points and then by fewer cases needed, or in older rounds by points alone. Each row has its tester's true cases needed.
- The par suite catches all the round's faults, and "To catch the rest" catches all that its reader missed. Each of their cases has allowed inputs and the right answer, says truly which of those faults it exposes, and is the only one to catch some fault. Which cases are chosen, and their order, is only tested.
- Those who played get "Your round", and nobody else does. It lists all their cases in the order sent, each with a true remark.
- The leaderboard lists everyone who played in a closed round that isn't void, once each, and nobody else. Their points, rounds, wins and bugs are the totals of exactly those rounds.
- Rows of the standings and the leaderboard are proved by account. The name on each row is only tested.
- The name on each case is its tester's, without the direction controls U+202A to U+202E and U+2066 to U+2069, and with every other character. So are those in a round's list of testers, and in the list for handing over. That other names are shown that way is only tested.

For secrecy (src/secrecy.stet), until a round closes, and for everyone but its current host:
- No reply or refusal depends on what other testers sent, or on how many cases. Who is playing is no secret.
- None depends on the faults, beyond the two counts for each case that the caller has spent. So none gives par away. That goes for former hosts too, though they saw the faults and the cases while the round was theirs.
- Those two rules cover sending a case, closing a round, handing one over, and every query but the admin's list of people. For the list of who could take over, they leave out fetching the accounts.
- Sending a case saves nothing of it where another tester could see it.
- Asking for a draft or its review tells nothing of anyone else's. For a host's list of drafts, that's only tested.

The faults, cases and drafts are also private tables, and the compiler checks that only the four functions listed in src/main.stet look inside them. One of those reads only rows that are saved under the caller, as a round's faults are under whoever opened it. Apart from that, a reply can only get the faults, or others' cases, by way of four exports that the proof covers. No other code in the server may call those exports, or discard a change and still reply (package.stet). So a new export can't get a verdict and then undo the case that paid for it.

The proofs take the word of Stet's libraries for how rows are saved and who is signed in. "Host" and "admin" mean an account with that role, and that only an admin gives roles is only tested. The proofs say nothing of a call that panics, of how long a reply takes, or of rows that another release saved.

## What's checked as it runs

A change is refused if a new round doesn't have as many faults as its plan says, if anyone but an admin sets another person's name, or if anyone but an admin adds an account under "Invitation only". None of those is proved. The first is tested on generated rulebooks and seeds.

## What's only tested

- That the other calls give no secret away. src/access.tests plays a round with two different cases, and with two different sets of faults, and compares all that an outsider is sent. It does so on the first day, and beside a closed round on the fifth day and once the days are up. It compares two different drafts and two email addresses too, and offers a tester's cases to every other export.
- Who the results say caught each fault, what each is worth, and which faults each case exposed. Also the host's places and points before the close, the earlier rounds, the names after "hosted by" and "opened by", a void round's notice, and the leaderboard's names, places and order. src/season.tests compares all those with a plain model, over 128 generated seasons of overlapping rounds.
- Races, in over a hundred timings and orders each, and lost replies, crashes and restarts.
- The problems that keep a draft from opening, that a sound one does open, the warning that one plants every bug, how many cases catch every possible bug, and the warning that it's easy.
- That a suite is the one that NOTES.md describes. src/suite.tests compares it with a plain model on generated rulebooks.
- That rounds from before fewer cases won a tie keep their places and wins. test/old_rounds.py starts the server on a closed round and an open one that the older build saved, and hands the open one over.
- That twin names, twin answers and a name with a direction control, which an older build saved, still open and score the same (test/old_names.py).
- How each Unicode character counts when texts are compared, and that no name changes how the text around it reads.
- Accounts, including that a +tag doesn't give a second one, that a free name is accepted, and that a joiner needs the right code to hear what's taken.
- The whole page, including its explanations, maps and colors. The scenes in src/scenes/ read its figures back. They also leave the editor with unsaved changes, look for the warning about those, and edit one draft in two tabs. The case form's map and the search in "Cases" are compared with plain models.
- The largest rulebook, which test/largest_round.py plays on the built server against a model in Python. No test has more than a handful of testers.

## Limits

Hosts and admins are trusted.
- A host sees their own round's bugs and closes it when they like, so they could help a friend. The results say if a round was closed early, and an admin can void it.
- Admins may play, though they can also void any closed round, disable a rival or invite a second account.
- A hand-over can shut a rival host out of playing. It doesn't ask the new host, who then can't play in that round even if they pass it on.
- A disabled host's round waits until its days are up, when an admin can close it.

One person can get two accounts, each with its own cases. To stop that, choose "Invitation only".
- Any two mailboxes get two accounts.
- So do two addresses that reach one inbox, unless they differ only in capitals or by a +tag. For example, a.nn@ and ann@ get two accounts, as do x@bücher.de and x@xn--bcher-kva.de.

People's names have to differ, and so do a rulebook's answers and its inputs' names. What gets drawn depends on the font, so they're compared by one fixed rule, which is in NOTES.md.
- A character that the rule doesn't ignore counts as a difference, even if some font draws it as nothing or like another. That includes a look-alike letter, such as a Cyrillic A, and a control or private-use character.
- "Yıldız" and "YILDIZ" count as different, since capitals go by Unicode's default rules and not by Turkish ones.
- A name, title, answer or reason made only of undrawn characters can be accepted, and shows as a blank.
- Direction controls stay in titles, answers and reasons, though names are shown without them.

The suites that the app finds have no case to spare, but they aren't always the shortest.
- A tester can come in under par, and the suite for the bugs that they missed can be longer than par.
- A draft that isn't called easy may have a shorter suite than it says. "Car hire desk" says 17 cases where 16 would do.

The page has two limits of its own.
- After the map's slider is moved, a reload doesn't refill a half-written case.
- A round's results are sent whole, so they grow with its cases. Measured by hand with 1,000 testers and 10,000 cases, they took 0.3 s and were under 2 MB.

## Reading the code

Start with share/rulebook.stet and share/fault.stet, which both sides use. In src/, planting.stet, scoring.stet and suite.stet are the game, state.stet is what's saved, and access.stet says who may see and do what. The page starts at site/src/app.stet.

The page uses Stet's look, data tables, sortable list, tabs, dialogs, toasts, tooltips and icons. It leaves out these parts:
- The data table's grid, for editing rules. They're dragged into order and saved as one form, and the sortable list doesn't suit a table.
- The diff view. It compares documents or files, and a bug is one cell, which a sentence says better.
- The zoomable frame, for the maps. A click there chooses a square, and exact values can be typed.
- The combobox, for choosing a new host. There are few enough for a plain select, and it goes by an option's label, which two older accounts may share.
- The range slider, for a rule's limits. Either limit can be left blank, which a thumb can't show.

The People screen keeps the starter's list.

## Putting it online
Stet's pages are experimental, and `stet doc KNOWN.pages` lists their known bugs.

For a hosting service, run `stet release --verify --target x86_64-linux-gnu` and then `stet deploy docker`, which adds a Dockerfile and out/backup. Ship everything in out/, and give it these settings. `stet doc DEPLOY BACKUPS` has the rest.
- HOST=0.0.0.0 serves other machines, and PORT is 8080 by default. HOSTS lists the names that people call it by, separated by commas, such as notes.example.com or a router's nas.lan or nas.fritz.box. The server refuses any other, apart from an address or a local name such as localhost.
- STET_BEHIND_PROXY=https says that a proxy in front of it handles TLS. With no proxy, as on a local network, set it to `none`. Passwords and cookies then travel unencrypted.
- DATA is the folder that it saves in, which has to be on a disk that lasts. After the first start, set DATA_THERE=1, so that it won't start empty if that disk is missing. Back it up with `out/backup --from FOLDER --to NEW_FOLDER`, and never with cp.
- ADMIN_EMAIL and ADMIN_PASSWORD add an admin. Use an address that's yours, since its mail can reset the password. If no admin can sign in, a new address adds another.
- SMTP is the mail relay's HOST:PORT, and SMTP_LOGIN is user:password@HOST if it needs a login. MAIL_FROM is the sender's address, and SITE_URL is where a mail's links lead.
