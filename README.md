# Closed Door Card Sort

Citizens privately sort government services into piles that they name, and their sorts become a proposed menu for a new website. It's a web page and its server, written in Stet.

1. A **researcher** writes the cards, opens the study and shares its link.
2. Each **participant** is dealt some of the cards, sorts them, names the piles and hands them in. They can set aside a card that they don't know, which then counts as not dealt to them.
3. The researcher closes the study, and gets a similarity table and a menu to adjust, preview and download.
4. They can clean the results, by leaving out careless sorts and merging or striking names, and then regroup.

NOTES.md has the rules, including who may see and do what.

## Starting it

    ADMIN_EMAIL=you@example.com ADMIN_PASSWORD=a-long-password stet run --watch

Open http://127.0.0.1:8081, sign in, and start a study under "Your studies". You can't take part in your own, so create a second account to sort it. The code to join with is printed, in place of a mail. Without those two settings the server still starts, but has no admin to appoint researchers.

    stet prove --thorough
    stet test --thorough --scripts    # needs Node 22.15 or later, Chromium and Python 3
    stet build && slow/crowded_study.py tmp/main    # 6,000 participants, in about 7 minutes

## What's proved, and what's tested

| Rule | Proved | Where the proof stops |
|-|-|-|
| Participants never see one another's sorts | Adding, changing or removing someone else's sort, a menu or a study's cleaning makes no difference to my list of studies or my desk, to whether I'm dealt in, or to what moving a card, handing in or taking back saves. Refusals are compared too. So none of those tells me whether I was left out. Only three functions in src/access.stet, and the store's rules, can look inside a saved sort. | It covers the calls in src/privacy.stet, and says nothing of timing. The other calls are only tested: Ann sorts in two different ways, and other people's replies are compared. |
| Dealing and counting say nothing about piles | My hand, a study's progress and a researcher's list of studies are the same however someone else has piled and named their cards. My hand and that list are also the same whatever they've set aside, and so is the progress until they hand in. Only these and the results can get everyone's hands. The progress has the right numbers of finished and unfinished sorts. While the study is open, a card is "sorted by" just those who handed it in and didn't set it aside. | They do depend on which cards others were dealt, and on whether they've handed in. The progress follows what handed-in sorts have set aside, so a researcher who watches it may tell which cards those are. After closing it also follows which sorts are left out. That count, the tested pairs and a closed study's "sorted by" are only tested, and so is that a researcher can't tell who took part. |
| Results are for the researcher, after closing | The queries for the table, the menu, the sorts and the names answer just a closed study's researcher, while they still have that role. Anyone else who asks for them, or tries to change the menu or the cleaning, gets a refusal that doesn't depend on the sorts, the headings or the cleaning. Only closing, those four queries, three changes to the menu and five kinds of cleaning can get everyone's whole sorts. | That no other call sends a saved menu, and that the list of sorts doesn't say who made one or when, are only tested, as are signing in and the order of the roles. No proof limits what the researcher can work out from the results, or stops an admin from demoting them and taking over. Both are allowed, and participants are warned of the first. |
| A pair counts only people who were dealt both cards | Each count in the table that's sent is exact. It comes from each sort that was handed in to that study and isn't left out, once, and from no other. Someone who set either card aside adds nothing to the pair, and their other pairs count as usual. The percentage is within a point, and is missing just when nobody counts for the pair. The number who didn't know each card is exact, over the same sorts. | Drawing the table and those numbers, and showing "untested", are only tested. |
| Every card has exactly one place in the menu | Clustering puts each card in exactly one group. A researcher can close their open study just when some card has been handed in on a pile and the study hasn't fallen behind the warning that they saw. It then has at least as many sorts as they were told. Closing saves the menu that's proposed from all of its handed-in sorts. There a sorted card stays with its group, and is never placed by a guess. Two groups of two or more cards that were tested against each other are proposed under one heading only if every name that either was given is in the menu. Regrouping proposes a menu in the same way, from the sorts that count, with merged names written as their headings. A struck name needn't be in the menu then, unless the shared heading is struck too. Every closed study's menu has one heading for each card. Gathering it into sections lists each card once, under its heading. | Which groups are joined, which of two gives up a name, that none does so without a reason, when a group of one card or an untested one shares a section, where an unsorted card goes, that the page sends the warning's counts, comparing pairs and cards with those, and drawing the menu are only tested. |
| A participant wrote every heading | No mutation can break that. As a menu is proposed, each heading is also a name that someone gave to a card under it, or was chosen for such a name in a merge, apart from case, spacing and characters that don't show. Moving a card, splitting one off or renaming a section leaves all other cards' headings alone. | Which name is best, that set-aside cards add nothing to its score, which names count as the same, the names that are suggested, and that a fair renaming, splitting or regrouping is accepted, are only tested. |
| Cleaning changes only what it should | No mutation lets anyone but a closed study's researcher clean it, changes the cleaning and the menu together, or leaves a deleted study's cleaning behind. Leaving out by piles takes just the sorts with too few, and is refused just if none would count. Putting all back leaves none out. Merging, separating and striking change no similarity. With nothing left out or merged, regrouping uses exactly the sorts that closing did. A struck name is never chosen or used to split a card off, and a sorted card is proposed under one only if its group has no other. | That some sort counts is checked on every save. Regrouping is refused while none that counts has a pile. Which sort a number stands for and that it stays so, leaving out or putting back one sort, which spellings a merge or a strike covers, that separating and restoring undo them, the two lists, the names that are offered and the menu's notice are only tested. |
| Only I change my sort | That holds for every mutation. So do these: my hand has the right number of the study's cards and never changes, I only sort in an open study that isn't mine, and my sort goes when its study does. In such a study, I'm dealt in, and my valid steps, handing in a finished sort and taking it back are accepted. Until I hand in, I can set aside just the cards in my hand. A card is set aside only when I choose that, and stays so until I move it. | That each of my cards is still to sort, in one pile or set aside, that my sort has no others, and that one that's handed in is complete, is checked whenever a sort is made. Which other steps are valid, what each does to the piles, and what counts as finished, are only tested. |
| Only its researcher changes a study or its menu | That holds for every mutation, except that an admin who didn't take part can take a study over. The call for that refuses unless its researcher has left. A study never goes back a stage, and isn't rewritten once it has opened. | Writing the cards and managing accounts are only tested. That only an admin sets someone else's name is checked on every save. |

The proofs are about calls that don't panic or run out of memory, and take Stet's store on trust. Those about all the saved rows, such as the one about headings, start from an empty store and follow each change. Nothing checks the rows at a start, so they don't cover what a migration or an edit by hand leaves there.

How evenly hands are dealt, and everything on the page, are only tested. The tests include generated studies and cleanings that are compared with a plain model, races, lost replies, crashes, a study of 150 cards, and data that was saved before cards could be set aside.

Sorts are private, but not anonymous on the disk, so whoever runs the server could tie one to its account. The app can't tell that two accounts are one person, so someone can take part once for each email address, or alias of one, that they have.

## Reading the code
- src/state.stet and src/change_rules.stet have the saved data and its rules, and src/access.stet says who may do what.
- src/valid_state.stet says what's true of all the saved rows, and src/privacy.stet has the proofs that replies keep sorts hidden. Neither is ever run.
- In src/, dealing, similarity, clustering, naming and proposal are plain functions, in the order that a study uses them. So are numbering and cleaning, which sort_list and name_list serve.
- share/ has what both the server and the page use, such as the steps of a sort.
- site/ is the page, which starts in site/src/app.stet. Its tests are in src/, since they run the server too.

The page uses Stet's look, sortable lists, data tables and widgets, with three exceptions. The heat map isn't an extra/data_table, since its rows and columns have to stay in one shared order, in cells narrower than that allows. The menu isn't an extra/tree_view, since it has just two levels, and its sections are compared side by side. Names has its own tick boxes, since a data table's selection doesn't give the rows on a server's other pages.

## How large a study can be
The results are worked out from all of a study's sorts at once, in up to 2 GiB and 60 seconds (src/routes.stet). Measured with 150 cards and hands of 40, that's enough for 100,000 ordinary sorts, or 20,000 in which every card has a pile and a name of the most bytes. Give the server about 10 KB of memory for each ordinary sort. Nothing stops a study from growing past those limits, and it then can't be closed. Closing and regrouping hold up everyone's saves, for 2 to 3 seconds for each 10,000 ordinary sorts.

Cleaning was measured with 5,000 of those largest sorts, which have 200,000 names. A page of Sorts takes under a second there, and a page of Names about 2 seconds and 400 MB. Merging or striking holds up everyone's saves for up to 2 seconds.

## Putting it online
Stet's pages are experimental, and `stet doc KNOWN.pages` lists their known bugs.

For a hosting service, run `stet release --verify --target x86_64-linux-gnu` and then `stet deploy docker`, which adds a Dockerfile and out/backup. Ship everything in out/, and give it these settings. `stet doc DEPLOY BACKUPS` has the rest.
- HOST=0.0.0.0 serves other machines, and PORT is 8080 by default. HOSTS lists the names that people call it by, separated by commas, such as notes.example.com or a router's nas.lan or nas.fritz.box. The server refuses any other, apart from an address or a local name such as localhost.
- STET_BEHIND_PROXY=https says that a proxy in front of it handles TLS. With no proxy, as on a local network, set it to `none`. Passwords and cookies then travel unencrypted.
- DATA is the folder that it saves in, which has to be on a disk that lasts. After the first start, set DATA_THERE=1, so that it won't start empty if that disk is missing. Back it up with `out/backup --from FOLDER --to NEW_FOLDER`, and never with cp. A release from before cards could be set aside may not start on data that this one has saved, so back up before you upgrade.
- ADMIN_EMAIL and ADMIN_PASSWORD add an admin. Use an address that's yours, since its mail can reset the password. If no admin can sign in, a new address adds another. Admins give out roles, and can demote or disable each other. An admin can get any study's results, by demoting its researcher and taking it over, so give that role only to people you trust.
- SMTP is the mail relay's HOST:PORT, and SMTP_LOGIN is user:password@HOST if it needs a login. MAIL_FROM is the sender's address, and SITE_URL is where a mail's links lead.
