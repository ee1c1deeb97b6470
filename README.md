# Closed Door Card Sort

This is for a government department that's replacing its website, and needs to know which services people expect to find together. Citizens privately sort the services into piles that they name, and their sorts become a proposed menu. It's a web page and its server, written in Stet.

## How a study works
1. A **researcher** writes a card for each service, opens the study and shares its link.
2. Each **participant** is dealt some of the cards, which are their **hand**. They put them in piles, name the piles and hand in their **sort**. They can **set aside** a card that they don't know, which then counts as not dealt to them.
3. The researcher closes the study, and gets a table of how often each pair of cards shared a pile. They also get a menu, with the participants' names as its headings, which they can adjust, preview and download.
4. The researcher can **clean** the results, by leaving out careless sorts, merging names that mean the same, or **striking** a name such as "Other" to keep it out of the headings. **Regrouping** then proposes the menu again. A sort **counts** if it was handed in and isn't left out.

NOTES.md has the rules in full, including who may see and do what.

## Trying it
Start the server from this folder. The two settings add an admin, who is also a researcher and can appoint others.

    ADMIN_EMAIL=you@example.com ADMIN_PASSWORD=a-long-password stet run --watch

1. Open http://127.0.0.1:8081, and sign in with that address and password.
2. Choose "Your studies" and then "New study". Give it the title "Money", and choose "Create study".
3. Paste these lines into "New cards", and choose "Add cards". Each line is one card, and a bar or a tab starts its hint.

   ```
   Pay income tax
   Pay property tax
   Claim child benefit
   Get help with rent | For people on a low income
   ```

4. Choose "Open the study" and then "Open it".
5. You can't take part in your own study, so open the same address in a private window. Choose "Create an account", and join as ann@example.com, with any name and a password of eight or more characters. No mail is sent, so copy the code from the server's terminal.
6. As Ann, choose "Money" and then "Deal my cards". Drag the two tax cards into one pile, and name it "Tax". Drag the other two into a second pile, and name it "Benefits". Choose "Hand in my sort".
7. Back in the first window, choose "Close the study" and then "Close it".

The "Menu" and "Preview" tabs then show this menu.

    Tax
      Pay income tax
      Pay property tax
    Benefits
      Claim child benefit
      Get help with rent

## What's proved, and what's only tested
Stet's prover has checked the promises below for every input to the server's calls, as long as a call doesn't panic or run out of memory. It takes Stet's store on trust, and doesn't cover data that a migration or an edit by hand leaves there.

- **Participants never see one another's sorts.** Other people's sorts, the menu and the cleaning make no difference to the studies that I'm offered, or to the server's replies as I move cards and hand in. My hand and the researcher's live counts depend on what others were dealt, but never on how they piled or named it. That the calls which aren't in src/privacy.stet give nothing away is only tested, and nothing is proved about how long a call takes.
- **Results are for the researcher, after closing.** Anyone else who asks for the table, the menu, the sorts or the names is refused. That no other call sends the menu is only tested.
- **A pair counts only people who were dealt both cards,** and set neither aside. The table's counts are exact, over the sorts that count, and a pair has no percentage just when nobody counts for it. How evenly the cards are dealt is only tested.
- **Every card has exactly one place in the menu.** A card that's in a pile of a sort that counts is proposed with the rest of its group, and never by a guess. Which cards form a group, and where a guess goes, are only tested.
- **A participant wrote every heading.** Nobody can choose a struck name, and a sorted card is proposed under one only if its group has no other. Which name is best, which are offered, and that a fair choice is accepted are only tested.
- **Cleaning never changes a sort, or the menu by itself.** Merging and striking change no count in the table. That they reach the right names, in every spelling, is only tested. That at least one sort still counts is checked on every save.
- **Only I can change my sort,** though it goes if its study is deleted. My hand never changes. That each of its cards is in just one place is checked whenever a sort is made, and what each move does to my piles is only tested.
- **Only its researcher can change a study or its menu,** unless an admin who didn't take part takes it over. A study never goes back a stage, and its cards don't change once it has opened.

The page and its downloads are only tested. So are accounts and roles, writing the cards, and which names count as blank or as the same. The tests include generated studies that are compared with a plain model, races, lost replies, crashes, and data that earlier releases saved. These commands run the proofs and the tests.

    stet prove --thorough
    stet test --thorough --scripts    # needs Node 22.15 or later, Chromium and Python 3
    stet build && slow/crowded_study.py tmp/main    # 6,000 participants, in a few minutes

## What isn't promised
- **Sorts are private, but not anonymous.** The researcher isn't told who took part, which is only tested, and participants are warned that they might guess. One who watches the live counts can often tell when each sort was handed in. Even without that, the hands alone can hint at the order of dealing, since each depends on those before it. An admin, who sees people join, may then tell whose each sort is. Whoever runs the server can tie any sort to its account.
- **Admins are trusted.** One can get any study's results and sorts, by demoting its researcher and taking it over. Participants are warned of that.
- **Not every lookalike is one name.** NOTES.md says which are. Others, such as Turkish capitals, other dashes and reversed text, are for the researcher to merge or strike.
- **One person can take part more than once,** with an account for each email address, or alias of one, that they have.

## How large a study can be
The results are worked out from all of a study's sorts at once, in up to 2 GiB and 60 seconds (src/routes.stet). Measured with 150 cards and hands of 40, that's enough for 100,000 ordinary sorts, or 20,000 in which every card has a pile and a name of the most bytes. Give the server about 10 KB of memory for each ordinary sort. Nothing stops a study from growing past those limits, and it then can't be closed. In one that's far too large, such as 200,000 sorts, dealing fails too. Closing and regrouping hold up everyone's saves, for 2 to 3 seconds for each 10,000 ordinary sorts.

Cleaning was measured with 5,000 of those largest sorts, which have 200,000 names. A page of Sorts takes under a second there, and a page of Names, or of a section's other headings, about 2 seconds and 400 MB. Merging or striking holds up everyone's saves for up to 2 seconds.

## Putting it online
Stet's pages are experimental, and `stet doc KNOWN.pages` lists their known bugs.

For a hosting service, run `stet release --verify --target x86_64-linux-gnu` and then `stet deploy docker`, which adds a Dockerfile and out/backup. Ship everything in out/, and give it these settings. `stet doc DEPLOY BACKUPS` has the rest.
- HOST=0.0.0.0 serves other machines, and PORT is 8080 by default. HOSTS lists the names that people call it by, separated by commas, such as notes.example.com or a router's nas.lan or nas.fritz.box. The server refuses any other, apart from an address or a local name such as localhost.
- STET_BEHIND_PROXY=https says that a proxy in front of it handles TLS. With no proxy, as on a local network, set it to `none`. Passwords and cookies then travel unencrypted.
- DATA is the folder that it saves in, which has to be on a disk that lasts. After the first start, set DATA_THERE=1, so that it won't start empty if that disk is missing. Back it up with `out/backup --from FOLDER --to NEW_FOLDER`, and never with cp. A release from before cards could be set aside may not start on data that this one has saved, so back up before you upgrade.
- ADMIN_EMAIL and ADMIN_PASSWORD add an admin, without whom nobody can appoint researchers. Use an address that's yours, since its mail can reset the password. If no admin can sign in, a new address adds another. Admins give out roles, and can demote or disable each other. An admin can get any study's results, by demoting its researcher and taking it over, so give that role only to people you trust.
- SMTP is the mail relay's HOST:PORT, and SMTP_LOGIN is user:password@HOST if it needs a login. MAIL_FROM is the sender's address, and SITE_URL is where a mail's links lead.

## Reading the code
- src/state.stet and src/change_rules.stet have the saved data and its rules, and src/access.stet says who may do what.
- src/valid_state.stet says what's true of all the saved rows, and src/privacy.stet has the proofs that replies keep sorts hidden. Neither is ever run.
- In src/, dealing, similarity, clustering, naming and proposal are plain functions, in the order that a study uses them. So are numbering and cleaning, which sort_list and name_list serve, and heading_choices, which says what a section may be called.
- share/ has what both the server and the page use, such as the steps of a sort.
- site/ is the page, which starts in site/src/app.stet. Its tests are in src/, since they run the server too.
- test/ and slow/ have scripts that run the built server, and share the helpers in test/support/.

The page uses Stet's look, sortable lists, data tables and widgets, with four exceptions. The heat map isn't an extra/data_table, since its rows and columns have to stay in one shared order, in cells narrower than that allows. The menu isn't an extra/tree_view, since it has just two levels, and its sections are compared side by side. A section's other headings are a data table and not a combobox, so that they can all be paged through in order, and a phone's keyboard doesn't cover them. Names has its own tick boxes, since a data table's selection doesn't give the rows on a server's other pages.
