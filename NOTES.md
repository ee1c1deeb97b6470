# Notes

## Open question
This doesn't hold up a release.

- **When three groups have the same best name, should one get it back if the group that it gave way to gives way too?** It doesn't, since groups take one turn each, from the worst fit to the best. So a lone card that never shared a pile with the benefit cards can leave "Money" just before they do, though it could have stayed there with the tax cards. The alternative is to settle the best fits first, which would change who gives way and who gets the first pick of the unused names.

## Rules that must always hold

### Who may see and do what
- A **visitor** can only join, sign in or reset a password.
- A **participant** is anyone with an account. They see the open studies, take part in each once, and see their own sorts.
- A **researcher** also writes, opens, closes and deletes studies of their own, and sees those studies' progress and results. They never see who took part, or who has an account.
- An **admin** is a researcher who also sees the accounts, invites and disables people, and gives out roles. They can become the researcher of a study whose own has been disabled or demoted, unless they took part in it.
- Admins are trusted. One can get any study's results, by demoting its researcher and taking it over, from a second account if they took part.

### Privacy
- No other participant ever sees my sort, and nobody but me can change it.
- Once a study closes, its researcher may learn what my sort holds, but isn't given my name or email address. They might still guess whose it is.
- Before I'm dealt my cards, the page tells me who may see my sort, as above, and to keep personal details out of pile names. It never promises that the researcher sees only combined results.
- Only a study's researcher sees its results, and only after it has closed. Until then they see live counts, and nothing about anyone's piles. Participants see no results.
- A researcher never takes part in their own study.

### Studies
- Only its researcher can change a study.
- A study goes from draft to open to closed, and never back.
- Once a study has opened, its cards and its instructions never change.

### Sorts
- I'm dealt one hand in a study, and it never changes.
- My piles hold only cards that I was dealt, and no card is in two piles.
- A sort that's handed in has every card in a pile, and a name on every pile.
- No sort begins or changes unless its study is open.

### Results
- A pair's similarity counts only people who were dealt both cards.
- Each sort that was handed in counts once, and only in its own study. No other sort counts, so a pair that was dealt only to people who didn't hand in is untested.
- Each account counts once, even if one person has several. Disabling an account doesn't remove its sorts.
- A pair that was never dealt together is marked untested, and is never treated as 0%.
- Every closed study has a menu, and every card has exactly one place in it.
- Every heading in the menu is a name that a participant wrote on a pile that they handed in.
- As a menu is proposed, someone gave each heading to a card under it, and a card that was sorted is never placed by a guess.
- In a proposed menu, two groups of two or more cards that were tested against each other and weren't joined share a heading only if every name that either was given is already in the menu.

## Other rules
- A study has up to 150 cards, and no two have the same title. If one line of a pasted list is refused, none is added. The page won't open a study while cards are typed but not added.
- A pile's name is saved when its field is left, or after a second's pause in the typing.
- A pile goes, with its name, when its last card leaves it. A sort can't be handed in while two of its piles have the same name.
- A hand has 2 to 40 cards. It favors the cards and pairs that have been dealt least, and an unfinished sort weighs a third as much as one that's handed in.
- A participant can take their sort back while the study is open. It then doesn't count until they hand it in again.
- A study has no limit on participants.
- A study can be deleted at any stage, and its sorts go with it.
- Groups of cards are joined while they shared a pile at least 40% of the time, over all their tested pairs.
- Groups that weren't joined but have the same best name get different headings, if they have a tested pair between them and each has two or more cards. A group of one card shares the section, unless they were dealt together and never shared a pile. Groups with no tested pair between them share it too.
- Where two groups need different headings, the one that the name fits less takes its best unused name, or else the other does. If neither has one, they share the section. In a tie, the one whose first card comes later gives way.
- A card that nobody sorted goes in the largest section, and is marked as a guess. The researcher is warned of that before closing.
- A menu is proposed on closing, and a saved one is only worked out again when it's regrouped.
- Names and titles that differ only in case, spacing or characters that don't show are the same, and one that has nothing else is blank. Pile names that are the same are one heading, written the commonest way.
- A study can't close until someone has handed in a sort, since there would be no headings, and one sort is enough. It doesn't close if it has fewer sorts, tested pairs or sorted cards than the researcher's warning gave.
- The researcher can move a card, choose another participant's name for a section, or regroup at another percentage. Regrouping throws away their other changes.
- A similarity is rounded to a whole percent, but is 0 or 100 only if it's exactly that. One that comes from fewer than three people is flagged in the table.
