# Notes

## Open questions
The brief leaves these open. Each says what the app does today. Please settle the first three before a release.

- **May the researcher work out one person's sort?** They're sent only combined results, with no names, but they can work out much of it. A study can close with a single sort, which its results then show. In a larger one, the live progress shows each hand as it comes in, and the names that are suggested for a card show which cards were in a pile whose name nobody else used. A researcher who knows when someone took part can tie that to them. The alternative is a minimum number of sorts, progress that moves in batches, and no suggestion that only one person wrote, which would leave small studies without headings.
- **May an admin get any study's results?** Today they can, by demoting its researcher, taking it over and promoting them again. It can't be given back, and its former researcher may then take part if it's open. An admin who took part can do the same from a second account, and so see the results of other participants' sorts. The alternative is to need a second admin or a waiting period, or to let an admin close a study without seeing it.
- **How much may one person count?** Each account counts once, but one mailbox can make many, as ann+1@… and ann+2@…. Disabling an account doesn't remove its sorts from the results. The alternatives are to invite every participant (share/joining.stet), or to leave out disabled accounts' sorts at closing.
- **Should a study stop taking people at some size?** It doesn't, though a large enough one can't be closed (README.md has the sizes). A limit would guarantee results, but would turn people away.
- **Where does a card go that nobody sorted?** It needs a place, but there's no evidence for one. It goes under the largest section's heading, and is marked as a guess. The researcher is warned before closing, and can move it.
- **Does someone who was dealt cards but never finished count?** No. Only sorts that were handed in count, so a pair that was dealt together only to such people is untested.
- **May participants see the results?** No. Headings are other participants' words, and in a small study the table would give their piles away.

## Rules that must always hold

### Who may see and do what
- A **visitor** can only join, sign in or reset a password.
- A **participant** is anyone with an account. They see the open studies, take part in each once, and see their own sorts.
- A **researcher** also writes, opens, closes and deletes studies of their own, and sees those studies' progress and results. They never see who took part, or who has an account.
- An **admin** is a researcher who also sees the accounts, invites and disables people, and gives out roles. They can become the researcher of a study whose own has been disabled or demoted, unless they took part in it.

### Privacy
- No other participant ever sees my sort, and nobody but me can change it.
- Once a study closes, its researcher may learn what my sort holds, but isn't given my name or email address. They might still guess whose it is.
- Before I'm dealt my cards, the page tells me who may see my sort, as above, and to keep personal details out of pile names. It never promises that the researcher sees only combined results.
- Only a study's researcher sees its results, and only after it has closed. Until then they see counts, and nothing about anyone's piles.
- A researcher never takes part in their own study.

### Studies
- Only its researcher can change a study.
- A study goes from draft to open to closed, and never back.
- Once a study has opened, its cards and its instructions never change.

### Sorts
- I'm dealt one hand in a study, and it never changes.
- My piles hold only cards that I was dealt, and no card is in two piles.
- A sort that's handed in has every card in a pile, and a name on every pile.
- No sort begins or changes unless its study is open.

### Results
- A pair's similarity counts only people who were dealt both cards.
- Each sort that was handed in counts once, and only in its own study.
- A pair that was never dealt together is marked untested, and is never treated as 0%.
- Every closed study has a menu, and every card has exactly one place in it.
- Every heading in the menu is a name that a participant wrote on a pile that they handed in.
- As a menu is proposed, someone gave each heading to a card under it, and a card that was sorted is never placed by a guess.
- In a proposed menu, two groups of two or more cards that were tested against each other and weren't joined share a heading only if every name that either was given is already in the menu.

## Other rules
- A study has up to 150 cards, and no two have the same title. If one line of a pasted list is refused, none is added. The page won't open a study while cards are typed but not added.
- A pile's name is saved when its field is left, or after a second's pause in the typing.
- A pile goes, with its name, when its last card leaves it. A sort can't be handed in while two of its piles have the same name.
- A hand has 2 to 40 cards. It favors the cards and pairs that have been dealt least, and an unfinished sort weighs a third as much as one that's handed in.
- A participant can take their sort back while the study is open. It then doesn't count until they hand it in again.
- A study can be deleted at any stage, and its sorts go with it.
- Groups of cards are joined while they shared a pile at least 40% of the time, over all their tested pairs.
- Groups that weren't joined but have the same best name get different headings, if they have a tested pair between them and each has two or more cards. A group of one card shares the section, unless they were dealt together and never shared a pile. Groups with no tested pair between them share it too.
- Where two groups need different headings, the one that the name fits less takes its best unused name, or else the other does. If neither has one, they share the section. In a tie, the one whose first card comes later gives way.
- A menu is proposed on closing and on regrouping, and a saved one is never worked out again otherwise.
- Names and titles that differ only in case, spacing or characters that don't show are the same, and one that has nothing else is blank. Pile names that are the same are one heading, written the commonest way.
- A study can't close until someone has handed in a sort, since there would be no headings. Nor does it close if it has fewer sorts, tested pairs or sorted cards than the researcher's warning gave.
- The researcher can move a card, choose another participant's name for a section, or regroup at another percentage. Regrouping throws away their other changes.
- A similarity is rounded to a whole percent, but is 0 or 100 only if it's exactly that. One that comes from fewer than three people is flagged in the table.
