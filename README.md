# Catch the Planted Bugs

This is a web app for a weekly contest, in which software testers practice finding many bugs with few test cases. It's written in Stet.

A host writes a small *rulebook*, such as shipping charges by weight and zone. The app makes secret copies of it, each with one bug: a boundary that's off by one, or a condition that's been dropped. Testers read the rulebook and send a few *cases* a day, each with some inputs and the answer that they expect. They learn only how many copies each case exposed. When the host closes the round, rare catches score more, and the bugs that got away are explained.

## Starting it

Run these commands in this folder. The first takes a minute or two.

    stet build
    ADMIN_EMAIL=you@example.com ADMIN_PASSWORD=change-this-password SMTP=log tmp/main

The app is now at http://127.0.0.1:8080, and saves its data in the folder data/. `SMTP=log` has it print each mail in the terminal instead of sending it. Press Ctrl+C to stop it.

## Playing a round

You need two accounts, since a host can't play in their own round.

1. Open http://127.0.0.1:8080, and sign in as you@example.com with the password change-this-password. That's the admin, who may also host.
2. Go to "Hosting" and choose "From scratch". Its rulebook says that a Score of 10 or more is a "Pass", and anything else is a "Fail". It's so small that it gets two warnings, which you can ignore. Press "Open the round", and then "Open it".
3. Open the same address in a private window, and press "Create an account". Enter ann@example.com, the name Ann and the password another-password, and press "Join". The terminal prints a mail with a code. Enter that code, and press "Join" again.
4. As Ann, press "Play round 1". Enter the Score 9, choose "Fail", and press "Send this case". The app replies, "Caught! It exposed 2 copies, and you have 2 new bugs."
5. As the admin, press "Close the round", and then "Close it".
6. Ann's window now has the results. She has won with 20 points, and "Your round" shows that the Score 10 would have caught the third bug. "Bugs" explains that one, and draws it on a map.

A catch scores 10 points, and 5 more for each tester who missed that bug. On equal points, whoever needed fewer cases comes first. The results also give the round's *par*, which is the size of a short suite of cases that catches all its bugs. "Leaderboard" adds up the closed rounds.

For a real contest, choose a larger rulebook at "Hosting", or press "Edit" and write your own. A host who is going away can hand their round to another. At "People", an admin makes others hosts, disables accounts, and chooses "Anyone can join" or "Invitation only". An admin can also void a closed round on its screen, which takes it off the leaderboard until it's restored. NOTES.md has the other rules.

## What's proved

These are proved of what the server saves and replies. How the page shows it is only tested.

- **The bugs.** A rulebook answers by its first rule that matches, or else by its last line. Every copy has just one boundary moved by 1 or one condition dropped, and differs from the rulebook and from each other copy on some allowed input. The copies come from a random seed that's drawn as the round opens, and neither they nor the rulebook change after that.
- **Cases.** A case is taken if, and only if, the round is open, its tester has never hosted it and has a case left that day, its inputs and answer are in the rulebook, and it isn't a repeat. It's saved as it was sent, in its tester's name, and never changes. The counts that the tester is told are true.
- **Scores.** At the close, each tester is scored as described above on all their cases, with each bug counted once. A wrong answer catches nothing. A closed round's scores never change, and its standings have the right places, wins and cases needed. The leaderboard's totals are those of exactly the closed rounds that aren't void.
- **Results.** They have every bug and every case, and the survivors are just the bugs that no case caught. Those who played, and nobody else, get a true remark on each of their cases. The par suite catches all the bugs, and "To catch the rest" catches all that its reader missed. Both have allowed inputs, right answers and no case to spare.
- **Who does what.** Only its author changes a draft, and only a host opens a round. Only its current host closes it, or an admin once its days are up. Only that host hands it over, before the close, to another host or admin who isn't disabled, has accepted their invitation and hasn't played in it, and nothing else of the round changes. A close or a hand-over that those rules allow is never refused. Only an admin voids a round, and only once it's closed. Only an admin restores one, or changes who may join.
- **Secrecy.** Until a round closes, and for everyone but its current host, no reply or refusal depends on what other testers sent, or on the bugs beyond the two counts for each case that the caller has spent. Who is playing is no secret. This covers sending a case, closing, handing over, and every query but the admin's list of people, though not fetching the accounts of those who could take over. Asking for a draft or its review tells nothing of anyone else's.
- **Names.** No change gives an account a name that the app counts as another's. The names on cases, in a round's list of testers and in the list for handing over are their owners', without the nine direction controls that NOTES.md lists.
- **The editor.** When its grid is turned into a rulebook, each condition goes to the input that it names. The rest of saving a draft is only tested.

The compiler also checks that only the functions listed in src/main.stet look inside the saved bugs, cases and drafts. The proofs take the word of Stet's libraries for how rows are saved and who is signed in. They say nothing of a call that panics, of how long a reply takes, or of rows that another release saved.

Three rules aren't proved, but are checked on every change. A new round has as many bugs as its plan says, only an admin sets another person's name, and only an admin adds an account under "Invitation only".

## What's only tested

- The rest of the results are compared with a plain model over generated seasons. That includes who caught each bug, what it's worth, the host's standings before the close, the names on the rows, and the leaderboard's places. Another model checks which cases a suite has, and their order.
- The other calls are tested for secrecy by playing a scene with two different secrets, and comparing all that an outsider is sent.
- Scenes read back the whole page, including its explanations, maps, search, unsaved changes and edits in two tabs.
- Other tests cover accounts, that only an admin gives roles, which names count as alike, a draft's problems and warnings, the reasons given for refusals, and that the planting uses all of its seed.
- Simulations try races, lost replies, crashes and restarts.
- Scripts run the built server on data that older builds saved, on the largest rulebook, and with the command above. No test has more than a handful of testers.

## Limits

Hosts and admins are trusted.
- A host sees their own round's bugs and closes it when they like, so they could help a friend. The results say if a round was closed early, and an admin can void it.
- Admins may play, though they can also void any closed round, disable a rival or invite a second account. Any admin can demote or disable any other.
- A hand-over can shut a rival host out of playing. It doesn't ask the new host, who then can't play in that round even if they pass it on.
- A disabled host's round waits until its days are up, when an admin can close it.

One person can get two accounts, each with its own cases. To stop that, choose "Invitation only".
- Any two mailboxes get two accounts.
- So do two addresses that reach one inbox, unless they differ only in capitals or by a +tag. For example, a.nn@ and ann@ get two accounts, as do x@bücher.de and x@xn--bcher-kva.de.

People's names have to differ, and so do a rulebook's answers and its inputs' names. What gets drawn depends on the font, so they're compared by one fixed rule, which is in NOTES.md.
- A character that the rule doesn't ignore counts as a difference, even if some font draws it as nothing or like another. That includes a look-alike letter, such as a Cyrillic A, and a control or private-use character.
- "Yıldız" and "YILDIZ" count as different, since capitals go by Unicode's default rules and not by Turkish ones.
- A name, title, answer or reason made only of undrawn characters can be accepted, and shows as a blank.
- Direction controls stay in titles, answers and reasons, though names are shown without them.

The suites that the app finds have no case to spare, but they aren't always the shortest.
- A tester can come in under par, and the suite for the bugs that they missed can be longer than par.
- A draft that isn't called easy may have a shorter suite than it says. "Car hire desk" says 17 cases where 16 would do.

The page has two limits of its own.
- After the map's slider is moved, a reload doesn't refill a half-written case.
- A round's results are sent whole, so they grow with its cases. Measured by hand with 1,000 testers and 10,000 cases, they took 0.3 s and were under 2 MB.

## Putting it online

Stet's pages are experimental, and `stet doc KNOWN.pages` lists their known bugs.

For a hosting service, run `stet release --verify --target x86_64-linux-gnu` and then `stet deploy docker`, which adds a Dockerfile and out/backup. Ship everything in out/, and give it these settings. `stet doc DEPLOY BACKUPS` has the rest.
- HOST=0.0.0.0 serves other machines, and PORT is 8080 by default. HOSTS lists the names that people call it by, separated by commas, such as notes.example.com or a router's nas.lan or nas.fritz.box. The server refuses any other, apart from an address or a local name such as localhost.
- STET_BEHIND_PROXY=https says that a proxy in front of it handles TLS. With no proxy, as on a local network, set it to `none`. Passwords and cookies then travel unencrypted.
- DATA is the folder that it saves in, which has to be on a disk that lasts. After the first start, set DATA_THERE=1, so that it won't start empty if that disk is missing. Back it up with `out/backup --from FOLDER --to NEW_FOLDER`, and never with cp.
- ADMIN_EMAIL and ADMIN_PASSWORD add an admin. Use an address that's yours, since its mail can reset the password. If no admin can sign in, a new address adds another.
- SMTP is the mail relay's HOST:PORT, and SMTP_LOGIN is user:password@HOST if it needs a login. MAIL_FROM is the sender's address, and SITE_URL is where a mail's links lead.

## Working on it

    stet run --watch                  # serves it at http://127.0.0.1:8081 while you work on it
    stet prove --thorough             # proves the claims
    stet test --thorough --scripts    # needs Node 22.15 or later, Chromium and Python 3

Start with share/rulebook.stet and share/fault.stet, which both sides use. The code calls a bug a *fault*. In src/, planting.stet, scoring.stet and suite.stet are the game, state.stet is what's saved, access.stet says who may see and do what, and secrecy.stet proves that no reply gives a secret away. The page starts at site/src/app.stet. AGENTS.md says what to keep in mind as you change it.

The page uses Stet's look, data tables, sortable list, tabs, dialogs, toasts, tooltips and icons. It leaves out these parts:
- The data table's grid, for editing rules. They're dragged into order and saved as one form, and the sortable list doesn't suit a table.
- The diff view. It compares documents or files, and a bug is one cell, which a sentence says better.
- The zoomable frame, for the maps. A click there chooses a square, and exact values can be typed.
- The combobox, for choosing a new host. There are few enough for a plain select, and it goes by an option's label, which two older accounts may share.
- The range slider, for a rule's limits. Either limit can be left blank, which a thumb can't show.

The People screen keeps the starter's list.
