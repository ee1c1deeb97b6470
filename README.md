# Closed Door Card Sort

Citizens privately sort government services into piles that they name, and their sorts become a proposed menu for a new website. It's a web page and its server, written in Stet.

1. A **researcher** writes the cards, opens the study and shares its link.
2. Each **participant** is dealt some of the cards, sorts them, names the piles and hands them in. They can set aside a card that they don't know, which then counts as not dealt to them.
3. The researcher closes the study, and gets a similarity table and a menu to adjust, preview and download.
4. They can clean the results, by leaving out careless sorts and merging or striking names, and then regroup.

NOTES.md has the rules, including who may see and do what.

## Starting it

    ADMIN_EMAIL=you@example.com ADMIN_PASSWORD=a-long-password stet run --watch

Open http://127.0.0.1:8081, sign in, and start a study under "Your studies". In a pasted list each line is one card, and a bar or a tab starts its hint. You can't take part in your own, so create a second account to sort it. The code to join with is printed, in place of a mail. Without those two settings the server still starts, but has no admin to appoint researchers.

    stet prove --thorough
    stet test --thorough --scripts    # needs Node 22.15 or later, Chromium and Python 3
    stet build && slow/crowded_study.py tmp/main    # 6,000 participants, in about 7 minutes

## What's proved, and what's tested

The proofs are about the server's calls, as long as they don't panic or run out of memory, and they take Stet's store on trust. Those about saved data start from an empty store, so they don't cover what a migration or an edit by hand leaves there.

Everything on the page, including the downloads, is only tested. So are signing in, the order of the roles, and which names count as blank or as the same. The tests include generated studies and cleanings that are compared with a plain model, races, lost replies, crashes, a study of 150 cards, one person on two devices, and data that earlier releases saved.

Below, a sort *counts* if it was handed in and the researcher hasn't left it out.

### Participants never see one another's sorts
- Other people's sorts, the menu and the cleaning make no difference to my list of studies, to what I see of my own sort, or to whether I'm dealt in. Nor do they affect moving a card, handing in or taking back, even in a refusal. So none of these tells me whether I was left out.
- Only three functions in src/access.stet, and the store's rules, can look inside a saved sort. Only the calls listed in src/main.stet can get everyone's hands or sorts.

Only tested: that the calls which aren't in src/privacy.stet give nothing away. Nothing is proved about how long a call takes.

### Dealing and the live counts say nothing about piles
- My hand, a study's progress and a researcher's list of studies are the same however other people piled and named their cards. They do depend on which cards people were dealt, and on whether they've handed in.
- Of those three, only the progress depends on what someone set aside, and only once they've handed in. A researcher who watches it may tell which cards those are.
- The progress has the right numbers of finished and unfinished sorts. While the study is open, a card is "sorted by" just those who handed it in on a pile.

Only tested: how evenly hands are dealt, the numbers of tested pairs and left-out sorts, and a closed study's "sorted by".

### Results are for the researcher, after closing
- Only a closed study's researcher gets its table, menu, sorts or names, and only while they still have that role.
- Anyone else who asks for them, or tries to change the menu or the cleaning, gets a refusal that says nothing about them.

Only tested: that no other call sends the menu, and that no sort in the list is labeled with a person or a time. See "What isn't promised" too.

### A pair counts only people who were dealt both cards
- Each count in the table is exact. It comes from each of that study's sorts that count, once, and from no other.
- Someone who set either card aside adds nothing to the pair, and their other pairs count as usual.
- The percentage is within a point, and is missing just when nobody counts for the pair.
- The number of people who didn't know each card is exact, over the same sorts.

### Every card has exactly one place in the menu
- Every closed study has a menu, which lists each card once, under one heading.
- A researcher can close their open study just when someone has handed in a pile, and the study hasn't fallen behind the warning that they saw. It then has at least as many sorts as they were told.
- Closing proposes the menu from all the sorts that were handed in. Regrouping proposes it from those that count, using the heading that was chosen for each merged name.
- Clustering puts each card in exactly one group. In a proposed menu, a card that someone put in a pile stays with its group, and is never placed by a guess.
- If two groups each have several cards and were tested against each other, they're proposed under one heading only when neither has an unused name left. Struck names don't count, unless that heading is struck too.

Only tested: which groups are joined, when a group gives up its best name or shares a section in other cases, and where an unsorted card goes. So is whether the tested pairs and sorted cards have fallen behind the warning.

### A participant wrote every heading
- No call can save a heading that isn't the name of a pile that was handed in to that study.
- In a proposed menu, someone gave each heading, or a name that's merged with it, to a card under it. They may have spelled it with other capitals, extra spacing or other quote marks.
- Moving a card, splitting one off or renaming a section leaves all other cards' headings alone.

Only tested: which name is best, that set-aside cards add nothing to a name's score, and which names are offered. So is that a fair renaming, splitting or regrouping is accepted.

### Cleaning can't change a sort or the menu
- Only a closed study's researcher can clean it. Cleaning never changes the menu by itself, and it goes when the study is deleted.
- Leaving out by piles takes just the sorts with too few, and is refused just if none would count. Putting all back leaves none out.
- Merging, separating and striking change no similarity.
- With nothing left out or merged, regrouping uses exactly the sorts that closing did.
- A struck name can't be chosen, or used to split a card off. A sorted card is proposed under one only if its group has no other name.

Checked on every save: that some sort counts, though it may be one with every card set aside.

Only tested: that merging, separating, striking and restoring take effect, on the right names and in all their spellings, even those that were different names when the cleaning was saved. So are the sorts' numbers, leaving out or putting back one sort, what Sorts and Names list, and the notice that the cleaning has changed.

### Only I change my sort
- No call lets anyone else change it, except that it goes when its study is deleted.
- My hand has the right number of the study's cards, and never changes.
- I can only sort in an open study that isn't mine. There I'm always dealt in, and can make any valid move, hand in a finished sort and take it back.
- Until I hand in, I can set aside any card in my hand, and no other. No other move sets a card aside, and it stays there until I move it.

Checked whenever a sort is made: that each of my cards is still to sort, in one pile or set aside, that my sort has no other cards, and that one that's handed in is complete.

Only tested: that a new hand starts with every card still to sort, which other moves are valid, what each move does to the piles, that a pile keeps the last name that I gave it, and what counts as finished.

### Only its researcher changes a study or its menu
- No call lets anyone else change them, except that an admin who didn't take part can take a study over, once its researcher has been disabled or demoted.
- A study never goes back a stage, and its cards and details don't change once it has opened.

Checked on every save: that only an admin sets someone else's name.

Only tested: writing the cards, and managing accounts.

### What isn't promised
- **Sorts are private, but not anonymous.** The researcher isn't told who took part, which is only tested, and participants are warned that they might guess. One who watches the live counts can often tell when each sort was handed in. Even without that, the hands alone can hint at the order of dealing, since each depends on those before it. An admin, who sees people join, may then tell whose each sort is. Whoever runs the server can tie any sort to its account.
- **Admins are trusted.** One can get any study's results and sorts, by demoting its researcher and taking it over. Participants are warned of that.
- **Not every lookalike is one name.** NOTES.md says which are. Others, such as Turkish capitals, other dashes and reversed text, are for the researcher to merge or strike.
- **One person can take part more than once,** with an account for each email address, or alias of one, that they have.

## Reading the code
- src/state.stet and src/change_rules.stet have the saved data and its rules, and src/access.stet says who may do what.
- src/valid_state.stet says what's true of all the saved rows, and src/privacy.stet has the proofs that replies keep sorts hidden. Neither is ever run.
- In src/, dealing, similarity, clustering, naming and proposal are plain functions, in the order that a study uses them. So are numbering and cleaning, which sort_list and name_list serve.
- share/ has what both the server and the page use, such as the steps of a sort.
- site/ is the page, which starts in site/src/app.stet. Its tests are in src/, since they run the server too.

The page uses Stet's look, sortable lists, data tables and widgets, with four exceptions. The heat map isn't an extra/data_table, since its rows and columns have to stay in one shared order, in cells narrower than that allows. The menu isn't an extra/tree_view, since it has just two levels, and its sections are compared side by side. A section's other headings are a data table and not a combobox, so that they can all be paged through in order, and a phone's keyboard doesn't cover them. Names has its own tick boxes, since a data table's selection doesn't give the rows on a server's other pages.

## How large a study can be
The results are worked out from all of a study's sorts at once, in up to 2 GiB and 60 seconds (src/routes.stet). Measured with 150 cards and hands of 40, that's enough for 100,000 ordinary sorts, or 20,000 in which every card has a pile and a name of the most bytes. Give the server about 10 KB of memory for each ordinary sort. Nothing stops a study from growing past those limits, and it then can't be closed. In one that's far too large, such as 200,000 sorts, dealing fails too. Closing and regrouping hold up everyone's saves, for 2 to 3 seconds for each 10,000 ordinary sorts.

Cleaning was measured with 5,000 of those largest sorts, which have 200,000 names. A page of Sorts takes under a second there, and a page of Names, or of a section's other headings, about 2 seconds and 400 MB. Merging or striking holds up everyone's saves for up to 2 seconds.

## Putting it online
Stet's pages are experimental, and `stet doc KNOWN.pages` lists their known bugs.

For a hosting service, run `stet release --verify --target x86_64-linux-gnu` and then `stet deploy docker`, which adds a Dockerfile and out/backup. Ship everything in out/, and give it these settings. `stet doc DEPLOY BACKUPS` has the rest.
- HOST=0.0.0.0 serves other machines, and PORT is 8080 by default. HOSTS lists the names that people call it by, separated by commas, such as notes.example.com or a router's nas.lan or nas.fritz.box. The server refuses any other, apart from an address or a local name such as localhost.
- STET_BEHIND_PROXY=https says that a proxy in front of it handles TLS. With no proxy, as on a local network, set it to `none`. Passwords and cookies then travel unencrypted.
- DATA is the folder that it saves in, which has to be on a disk that lasts. After the first start, set DATA_THERE=1, so that it won't start empty if that disk is missing. Back it up with `out/backup --from FOLDER --to NEW_FOLDER`, and never with cp. A release from before cards could be set aside may not start on data that this one has saved, so back up before you upgrade.
- ADMIN_EMAIL and ADMIN_PASSWORD add an admin. Use an address that's yours, since its mail can reset the password. If no admin can sign in, a new address adds another. Admins give out roles, and can demote or disable each other. An admin can get any study's results, by demoting its researcher and taking it over, so give that role only to people you trust.
- SMTP is the mail relay's HOST:PORT, and SMTP_LOGIN is user:password@HOST if it needs a login. MAIL_FROM is the sender's address, and SITE_URL is where a mail's links lead.
