# Closed Door Card Sort

Citizens privately sort government services into piles that they name, and their sorts become a proposed menu for a new website. It's a web page and its server, written in Stet.

1. A **researcher** writes the cards, opens the study and shares its link.
2. Each **participant** is dealt some of the cards, sorts them, names the piles and hands them in.
3. The researcher closes the study, and gets a similarity table and a menu to adjust, preview and download.

NOTES.md has the open questions, and who may see and do what.

## Starting it

    ADMIN_EMAIL=you@example.com ADMIN_PASSWORD=a-long-password stet run --watch

Open http://127.0.0.1:8081, sign in, and start a study under "Your studies". You can't take part in your own, so create a second account to sort it. The code to join with is printed, in place of a mail. Without those two settings the server still starts, but has no admin to appoint researchers.

    stet prove --thorough
    stet test --thorough --scripts    # needs Node 22.15 or later, Chromium and Python 3

## What's proved, and what's tested

| Rule | Proved | The rest |
|-|-|-|
| Participants never see one another's sorts | Nobody else's sort makes any difference to the query that shows me mine. Only three functions in src/access.stet, and the store's rules, can look inside a saved sort. | The other calls are tested: Ann sorts in two different ways, and other people's replies are compared. |
| Results are for the researcher, after closing | The function that gathers a study's piles refuses anyone else, or any earlier. | Who may read the saved menu is only tested. |
| A pair counts only people who were dealt both cards | For the sorts that it's given, each count is exact. The percentage is within a point, and is missing just when nobody handed in both cards. | Fetching the sorts, and showing "untested", are only tested. |
| Every card has exactly one place in the menu | Closing saves a menu with one heading for each card, and no change breaks that. Gathering it into sections lists each card once, under its heading. | Drawing it is only tested. |
| A participant wrote every heading | That's so of a menu as it's proposed. | For the researcher's edits, it's checked on every save. |
| Only I change my sort | That holds for every mutation. So do these: my hand never changes, and I only sort in an open study that isn't mine. | That my piles hold only my cards, each once, is checked on every save. |
| Only its researcher changes a study or its menu | That holds for every mutation, except that an admin who didn't take part can take a study over. A study never goes back a stage, and isn't rewritten once it has opened. | That its researcher has to have left first is only tested. |

A hand is also proved to have the right number of different cards from the study. How evenly they're dealt, the clustering, the choice among headings and everything on the page are only tested. The tests include races, lost replies, crashes and a study of 150 cards. The proofs are about calls that don't panic, and take Stet's store on trust.

Sorts are private, but not anonymous on the disk, so whoever runs the server could tie one to its account. Someone who has two email addresses can take part twice.

## Reading the code
- src/state.stet and src/change_rules.stet have the saved data and its rules, and src/access.stet says who may do what.
- In src/, dealing, similarity, clustering, naming and proposal are plain functions, in the order that a study uses them.
- share/ has what both the server and the page use, such as the steps of a sort.
- site/ is the page, which starts in site/src/app.stet. Its tests are in src/, since they run the server too.

The page uses Stet's look, sortable lists, data tables and widgets, with two exceptions. The heat map isn't an extra/data_table, since its rows and columns have to stay in one shared order, in cells narrower than that allows. The menu isn't an extra/tree_view, since it has just two levels, and its sections are compared side by side.

## Putting it online
Stet's pages are experimental, and `stet doc KNOWN.pages` lists their known bugs.

For a hosting service, run `stet release --verify --target x86_64-linux-gnu` and then `stet deploy docker`, which adds a Dockerfile and out/backup. Ship everything in out/, and give it these settings. `stet doc DEPLOY BACKUPS` has the rest.
- HOST=0.0.0.0 serves other machines, and PORT is 8080 by default. HOSTS lists the names that people call it by, separated by commas, such as notes.example.com or a router's nas.lan or nas.fritz.box. The server refuses any other, apart from an address or a local name such as localhost.
- STET_BEHIND_PROXY=https says that a proxy in front of it handles TLS. With no proxy, as on a local network, set it to `none`. Passwords and cookies then travel unencrypted.
- DATA is the folder that it saves in, which has to be on a disk that lasts. After the first start, set DATA_THERE=1, so that it won't start empty if that disk is missing. Back it up with `out/backup --from FOLDER --to NEW_FOLDER`, and never with cp.
- ADMIN_EMAIL and ADMIN_PASSWORD add an admin. Use an address that's yours, since its mail can reset the password. If no admin can sign in, a new address adds another. Admins give out roles, and can demote or disable each other.
- SMTP is the mail relay's HOST:PORT, and SMTP_LOGIN is user:password@HOST if it needs a login. MAIL_FROM is the sender's address, and SITE_URL is where a mail's links lead.
