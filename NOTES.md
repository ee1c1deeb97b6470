# Notes

There are no open questions.

## Rules that must always hold

### Who may see and do what
- A **visitor** can only join, sign in or reset a password.
- A **participant** is anyone with an account. They see the open studies, take part once in each that isn't their own, and see their own sorts but no results.
- A **researcher** also writes, opens, closes and deletes studies. Only a study's own researcher can change it or, once it has closed, clean it. They aren't told who took part, or who has an account.
- An **admin** is a researcher who also sees the accounts, invites and disables people, and gives out roles. They can take over a study whose researcher has been disabled or demoted, unless they took part in it. So an admin can get any study's results, from a second account if they took part, and may work out whose each sort is.
- Apart from that, only I and the study's researcher ever see my sort. While it's open they see just live counts, which say nothing about piles, but can show which cards a handed-in sort has set aside. Once it has closed, they alone see its results, its cleaning and each sort. No sort is labeled with a person or a time, though they might guess whose it is.
- The page and these notes promise no more privacy than that. Before I'm dealt my cards, I'm told who may see what, admins included, and to keep personal details out of pile names. An open study's researcher is told that after closing they'll see each sort, without its maker's name.
- I can't tell whether my sort was left out. After closing I'm told that it was handed in, and never that it counted.

### Studies and sorts
- A study goes from draft to open to closed, and never back. Once it has opened, its cards and instructions never change.
- I'm dealt one hand in a study, and it never changes. Each of its cards is either still to sort, in one pile or set aside, and my sort has no other cards.
- Only I can change my sort, and no sort begins or changes unless its study is open. A pile's name changes only when I edit it, and the last name that I gave is kept.
- A sort that's handed in has every card in a pile or set aside, and a name on every pile.
- Everything that's already saved still loads.

### Results
- A sort **counts** if it's handed in and isn't left out. It counts once, and only in its own study, even if its account is disabled or its maker has other accounts. No other sort adds to a similarity or a name's score.
- A card that I set aside counts as though I wasn't dealt it, in all the results and the live counts. My other cards count as usual.
- A pair's similarity comes only from the sorts that count and were dealt both cards. If there are none, it's marked untested, and is never treated as 0%.
- Every closed study has a menu, with exactly one place for every card. It changes only when its researcher changes it.
- Every heading is a name that a participant wrote on a pile that they handed in, even if that sort is now left out. As a menu is proposed, a sort that counts gave each heading, or a name that's merged with it, to a card under it.
- A card that's in a pile of a sort that counts is never placed by a guess.
- Groups that weren't joined but have the same best name are proposed as one section in just three cases: no pair between them was tested; one is a single card, and they shared a pile at least once; or every name that either could use is already in the menu. A merged name is one name.

### Cleaning
- Cleaning changes nobody's sort, and never moves a card or changes a heading by itself. Merging and striking change no similarity.
- At least one sort counts. A step that would leave none is refused whole.
- A struck name is never offered, chosen or used to split a card off. Proposing ignores it, even where a group has to give way, unless the group has no other names.
- All cleaning can be undone, and regrouping then gives exactly what a study that was never cleaned gives. It goes when its study does.
- A sort's number never changes, and doesn't follow the order of accounts, dealing or handing in.

## Other rules

### Running a study
- No two cards have the same title. If one line of a pasted list is refused, none is added. The page won't open a study while cards are typed but not added.
- A study has up to 150 cards, a hand has 2 to 40, and there's no limit on participants.
- Dealing favors the cards and pairs that have been dealt least, even if they were then set aside. An unfinished sort weighs a third as much as one that's handed in.
- One handed-in sort with a pile is needed to close a study, and is enough. The researcher is first warned of cards that nobody sorted, and it doesn't close if it has fewer sorts, tested pairs or sorted cards than that warning gave.
- A study can be deleted at any stage, and its sorts go with it.

### Sorting
- A pile's name is saved when its field is left, or after a second's pause in the typing. If that couldn't be saved, leaving the field tries again, unless the pile has been renamed elsewhere since.
- A pile goes, with its name, when its last card leaves it. A sort can't be handed in while two of its piles have the same name.
- A card's "I don't know this" choice moves it to "Set aside", which isn't a pile and takes no name. The card is then done, and can be brought back or put in a pile. A sort with every card set aside counts, as a sort of no piles. A pile that's named "Don't know" is an ordinary pile.
- A participant can take their sort back while the study is open, and hand it in again.

### Which names are the same
- Names and titles are the same if they differ only in case, extra spacing, the curl of their quote marks or characters that don't show. So "Health care" and "Healthcare" are different. ‘ and ’ count as ', and “ and ” as ", in searches too. U+2800, the blank Braille cell, is a space, and U+FFF9 to U+FFFC don't show. A name with nothing but spacing and characters that don't show is blank.
- Each is shown as it was written, except that pile names that are the same are one heading, written the way that's commonest in the sorts that count.
- Someone who gave several piles one name, or members of one merged name, is one writer of it.
- Names and titles that were accepted before they counted as blank or as the same stay as they are, and their sorts count. Such a blank name is a name like any other, so it can be proposed as a heading, and the researcher can strike it.
- Where saved cleaning treats two spellings of one name differently, what was done to either is done to both. So they're struck if either was, and merges that have the name in common are one merge, under whichever heading is first in Unicode's order. A merge of nothing but one name's spellings is no longer a merge.

### The table and the menu
- A similarity is rounded to a whole percent, but is 0 or 100 only if it's exactly that. One that comes from fewer than three people is flagged in the table.
- Groups of cards are joined while they shared a pile at least 40% of the time, over all their tested pairs.
- Where two groups need different headings, the one that the name fits less gives way and takes its best unused name, or else the other does. In a tie, the one whose first card comes later gives way. Each group has one turn, from the worst fit to the best, and doesn't get a name back if the group that it gave way to then gives way too.
- A card that's in no pile of a sort that counts goes in the largest section, and is marked as a guess.
- Menu marks a heading that's struck, or is a member of a struck name. Beside a card it says how many people didn't know it, if any, from the sorts that count.
- A section is offered every name that a sort that counts gave to one of its cards, best first, unless it's struck or heads another section. Menu has the best six at hand, and the rest in a list that can be paged and searched.
- The researcher can move a card, choose another participant's name for a section, or regroup at any percentage. Only regrouping works a menu out again. It uses the cleaned results, throws away their other changes, and is refused while no sort that counts has a pile.
- Every other figure, the offered headings and the downloads follow the cleaning at once. Menu and Preview say so while the cleaning differs from what the menu was proposed with.

### The Sorts and Names tabs
- Sorts lists every sort that was handed in, numbered from 1, with its names as they were written. Its piles and cards are in the order of the study's cards. Its set-aside cards come last, in that order too, and add nothing to its count of piles or to Names.
- The researcher can leave out one sort, or all with fewer piles than they say, which adds to those already left out. They can put back one or all. Left-out sorts stay listed and marked, and if there are any, their count is beside "Handed in", which still includes them.
- Names lists the names in the sorts that count, with the most writers first and then alphabetically. A search also finds a merged name by any of its members.
- Two or more listed names can be merged under one of them, which keeps the spelling that it had then, and scores for every member's piles. Merging a merged name brings all its members, and separating one frees them all.
- A name, merged or not, can be struck and restored. It can't be merged or separated while it's struck.
- Merges, chosen names and strikes stand when their writers are left out. A name that no sort that counts has can't be chosen until one of its sorts is put back.
- A section keeps its heading when that name is merged into another. The chosen name is then offered to that section, and counts as in use for the rest.
