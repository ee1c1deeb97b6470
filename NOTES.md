# Notes

## Open questions
- Should a blank name, on a pile that was handed in before it was refused, be kept out of new menus? For now it's a name like any other, so it can still be proposed as a heading, and the researcher can strike it.

## Rules that must always hold

### Who may see and do what
- A **visitor** can only join, sign in or reset a password.
- A **participant** is anyone with an account. They see the open studies, take part in each once, and see their own sorts.
- A **researcher** also writes, opens, closes and deletes studies of their own, sees those studies' progress and results, and cleans the results. They aren't told who took part, or who has an account.
- An **admin** is a researcher who also sees the accounts, invites and disables people, and gives out roles. They can become the researcher of a study whose own has been disabled or demoted, unless they took part in it.
- Admins are trusted. One can get any study's results, by demoting its researcher and taking it over, from a second account if they took part. They may work out whose each sort is.

### Privacy
- No other participant ever sees my sort, unless it's by an admin's powers, and nobody but me can change it.
- Once a study closes, its researcher may learn what my sort holds, but isn't given my name or email address. They might still guess whose it is.
- Before I'm dealt my cards, the page tells me who may see my sort, as above, including that admins can and may work out that it's mine. It also tells me to keep personal details out of pile names.
- The page and these notes promise no more privacy than I have. An open study's researcher is told that after closing they'll see each sort, without its maker's name.
- Only a study's researcher sees its results, and only after it has closed. Until then they see live counts, and nothing about anyone's piles. Those counts can show which cards a handed-in sort has set aside, and I'm told so before I'm dealt. Participants see no results.
- Only a closed study's researcher sees its sorts or its cleaning, and no sort is labeled with a person or a time.
- I can't tell whether my sort was left out. After closing I'm told that it was handed in, and never that it counted.
- A researcher never takes part in their own study.

### Studies
- Only its researcher can change a study.
- A study goes from draft to open to closed, and never back.
- Once a study has opened, its cards and its instructions never change.

### Sorts
- I'm dealt one hand in a study, and it never changes.
- Each card in my hand is still to sort, in one pile, or set aside, and never two of those. No other card is in my piles or set aside.
- A sort that's handed in has every card in a pile or set aside, and a name on every pile.
- A pile's name changes only when I edit it, and the last name that I gave is kept.
- No sort begins or changes unless its study is open.

### Results
- A pair's similarity counts only people who were dealt both cards.
- A card that I set aside counts as though I wasn't dealt it, in all the results and in the live counts. So it adds nothing to any similarity or name's score, and my other cards count as usual.
- A study in which nobody sets a card aside gives exactly the results that it did before cards could be set aside, except where more of its names now count as the same.
- Each sort that was handed in and isn't left out counts once, and only in its own study. No other sort adds to a similarity or a name's score, so a pair that was dealt only to people whose sorts don't count is untested.
- Each account counts once, even if one person has several. Disabling an account doesn't remove its sorts.
- A pair that was never dealt together is marked untested, and is never treated as 0%.
- Every closed study has a menu, and every card has exactly one place in it.
- Everything that's already saved still loads, and a saved menu changes only when its researcher changes it.
- Every heading in the menu is a name that a participant wrote on a pile that they handed in, even if that sort is now left out.
- As a menu is proposed, someone whose sort counts gave each heading, or a name that's merged with it, to a card under it. A card that's in a pile of a sort that counts is never placed by a guess.
- In a proposed menu, two groups of two or more cards that were tested against each other and weren't joined share a heading only if every name that either could use is already in the menu. A merged name is one name.

### Cleaning
- Only a closed study's researcher can clean it, and the cleaning goes when the study does.
- Cleaning changes nobody's sort, and never moves a card or changes a heading by itself.
- At least one sort counts. A step that would leave none is refused whole.
- Merging and striking change no similarity.
- A struck name is never offered, chosen or used to split a card off. A group is proposed under one only if it has no other names.
- All cleaning can be undone, and regrouping then gives exactly what a study that was never cleaned gives.
- A sort's number never changes, and doesn't follow the order of accounts, dealing or handing in.

## Other rules
- A study has up to 150 cards, and no two have the same title. If one line of a pasted list is refused, none is added. The page won't open a study while cards are typed but not added.
- A pile's name is saved when its field is left, or after a second's pause in the typing. If that couldn't be saved, leaving the field tries again, unless the pile has been renamed elsewhere since.
- A pile goes, with its name, when its last card leaves it. A sort can't be handed in while two of its piles have the same name.
- Each card in a hand has an "I don't know this" choice, which moves it to "Set aside". That isn't a pile and takes no name. The card counts as done, and can be brought back or put in a pile. A pile that's named "Don't know" is an ordinary pile.
- A sort can be handed in with every card set aside. It counts, as a sort of no piles.
- A hand has 2 to 40 cards. It favors the cards and pairs that have been dealt least, even if they were then set aside, and an unfinished sort weighs a third as much as one that's handed in.
- A participant can take their sort back while the study is open. It then doesn't count until they hand it in again.
- A study has no limit on participants.
- A study can be deleted at any stage, and its sorts go with it.
- Groups of cards are joined while they shared a pile at least 40% of the time, over all their tested pairs.
- Groups that weren't joined but have the same best name get different headings, if they have a tested pair between them and each has two or more cards. A group of one card shares the section, unless they were dealt together and never shared a pile. Groups with no tested pair between them share it too.
- Where two groups need different headings, the one that the name fits less takes its best unused name, or else the other does. If neither has one, they share the section. In a tie, the one whose first card comes later gives way.
- Groups take one turn each at giving way, from the worst fit to the best. One doesn't get a name back if the group that it gave way to then gives way too.
- A card that's in no pile of a sort that counts goes in the largest section, and is marked as a guess. The researcher is warned before closing of cards that nobody sorted.
- Menu says beside a card how many people didn't know it, if any, from the sorts that count.
- A menu is proposed on closing, and a saved one is only worked out again when it's regrouped.
- Names and titles that differ only in case, extra spacing or characters that don't show are the same, and one that has nothing else is blank. So "Health care" and "Healthcare" are different names.
- U+2800, the blank Braille cell, counts as a space, and U+FFF9 to U+FFFC as characters that don't show.
- Names and titles that were accepted before they counted as blank or as the same stay as they are, and their sorts count. Someone who gave two piles what's now one name is one writer of it.
- Wherever names or titles are compared or searched, ‘ and ’ count as ', and “ and ” as ". They're still shown as they were written.
- Pile names that are the same are one heading, written the way that's commonest in the sorts that count.
- A study can't close until someone has handed in a sort that has a pile, since there would be no headings, and one such sort is enough. It doesn't close if it has fewer sorts, tested pairs or sorted cards than the researcher's warning gave.
- A section is offered every name that a sort that counts gave to one of its cards, best first, unless it's struck or heads another section. Menu has the best six at hand, and the rest in a list that can be paged and searched.
- The researcher can move a card, choose another participant's name for a section, or regroup at another percentage. Regrouping throws away their other changes.
- A similarity is rounded to a whole percent, but is 0 or 100 only if it's exactly that. One that comes from fewer than three people is flagged in the table.

### Cleaning
- Sorts lists every sort that was handed in, numbered from 1, with its names as they were written. Its piles and cards are in the order of the study's cards, and not in the order that they were placed. Its set-aside cards come after its piles, in that order too, and add nothing to its count of piles or to Names.
- The researcher can leave out one sort, or all with fewer piles than they say, which adds to those already left out. They can put back one or all. Left-out sorts stay listed and marked, and if there are any, their count is beside "Handed in", which still includes them.
- Every other figure, the offered headings and the downloads follow the cleaning at once.
- Names lists the names in the sorts that count, with the most writers first and then alphabetically. A search also finds a merged name by any of its members.
- Two or more listed names can be merged under one of them, which keeps the spelling that it had then. Merging a merged name brings all its members, and separating one frees them all.
- Each member's pile scores for the chosen name. Someone who wrote several members counts once as a writer.
- A name, merged or not, can be struck and restored. It can't be merged or separated while it's struck.
- Proposing ignores struck names, even where a group has to give way, unless a group has no others. The Menu tab marks a heading that's struck, or is a member of a struck name.
- Merges, chosen names and strikes stand when their writers are left out. A name that no counting sort has isn't listed, and can't be chosen, until one of its sorts is put back.
- Where saved cleaning treats two spellings of one name differently, what was done to either is done to both. So they're struck if either was, and merges that have the name in common are one merge, under whichever heading is first in Unicode's order. A merge of nothing but one name's spellings is no longer a merge.
- A section keeps its heading when that name is merged into another. The chosen name is then offered to that section, and counts as in use for the rest.
- Menu and Preview say so while the cleaning differs from what the menu was proposed with. Regrouping, even at the same percentage, proposes from the cleaned results. It's refused, and the menu stays, while no sort that counts has a pile.
