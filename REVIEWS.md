# Reviews

## 2027-01-08, at b0e17cd (cards can be set aside)

I found one small bug, and none in setting cards aside.

### What I tried
- 400 random studies on the built server, with up to eight people sorting at once and up to 90% of cards set aside. Each that could close had 14 random cleanings and menu changes, some across a `kill -9`, and was then put back as it began. The live counts, table, sorts, names and scores all matched a model of my own.
- 40 cleaned studies that the build before this ticket saved. They show and regroup the same, and an unfinished sort can set a card aside and be handed in.
- A visitor, a participant, another researcher and an admin asking for results or changing them. Also repeated deals, odd page queries and a takeover.
- The page in Chromium, wide and on a phone: dragging, the keys, 25 piles, a table of 150 cards and both downloads. Also slow and lost connections, a restart, a change of account under an open tab, stale tabs, and names such as `__proto__` and `=HYPERLINK("x")`.
- Studies of 20,000 to 300,000 sorts, with 150 cards and hands of 40. At 100,000 every call that I made worked, and closing took 18 seconds.

### Bug
1. **A pile can be handed in with an invisible name, which becomes a blank heading.**
   - Input: a study has "Pay income tax", "Pay property tax", "Claim child benefit" and "Get help with rent". Its one participant puts the first two in a pile, and pastes U+2800 as its name. That's the blank Braille pattern, which people copy to get past a required field. They put the others in "Benefits" and hand in, and the researcher closes the study.
   - Right answer: handing in is refused with "Give every pile a name.", as it is for U+3164. NOTES.md says that a name with nothing but spacing and characters that don't show is blank.
   - What it did: the sort was accepted, and Preview shows the tax cards under an empty heading. A draft also accepts both "Tax" and "Tax" followed by U+2800 as cards.

### For the owner to decide
1. **A researcher who watches the live counts can tell when each sort was handed in, and an admin can often tell whose it is.** Each hand-in raises "Sorted by" for just that sort's piled cards, and Sorts later lists those cards. With 12 cards and hands of 6, I matched five sorts of five to their hand-ins. Setting aside makes this work even when everyone is dealt every card. As an admin with my own study, I also watched People as three people joined and sorted in turn, and tied each sort to its email address. Participants are told that the researcher "might still guess", but NOTES.md says that nothing the researcher is sent says who made a sort or when. Is that warning enough?
2. **One person can take part many times.** ann+0@, ann+1@ and ann+2@ at one domain handed in three sorts, which all counted.
3. **An admin can read any study's sorts,** by demoting its researcher and taking it over. The warning before the deal mentions only the researcher.
4. **A study can outgrow the server with no warning.** At 200,000 sorts nobody new can be dealt in, which README.md and NOTES.md don't mention. At 300,000 closing is refused too, so there are no results.
5. **Cleaning can leave no evidence at all.** A sort with every card set aside is enough for "at least one sort counts". I left out every other sort, and each pair became untested and each card "A guess". Regrouping was refused, and "Put all back" restored it.
6. **A pasted list is split at tabs, though the page mentions only the bar.** A numbered list from a word processor, `1.<tab>Renew a license`, gives a card called "1." with the service as its hint. It shows in the draft, so it can be mended before opening.

## 2027-01-08, at 637f0bc (a second look)

I looked where the review above didn't, and found one more small bug. The code hasn't changed since that review, so its bug and its questions still stand.

### What I tried
- Accounts: invitations that were repeated, disabled or withdrawn, reset links used twice, odd addresses, and restarts with another ADMIN_EMAIL. Two admins demoted each other at once 150 times, and raced for a takeover 40 times. People loaded with 100,000 accounts.
- A mail relay that refuses, defers, hangs, or is down across a `kill -9`. Every good address still got its mail.
- A data file that was cut short, altered or missing, a folder reached through a link, and two servers on one folder. The server refused or warned each time that it should have.
- Dealing, with eight sizes of study and hand. Every pair was tested in the end, after 32 people for 150 cards and hands of 40.
- The page in Chromium: double clicks, an input method, dragging while typing, and going Back between studies or after signing out. Also a session that ends during a sort, two tabs editing one card, merging and regrouping from a stale tab, long and right-to-left text, large type, and plain HTTP at a name such as nas.lan.

I didn't try a release build or its backups.

### Bug
1. **A pile's new name is lost if another device still has its cursor in that pile's name.**
   - Input: Ann has finished two piles. On her laptop she types "Stuff" as the second one's name, and leaves the cursor there, with the window still in front. After a second it's saved. On her phone she renames that pile "Benefits", which is saved too. Back at the laptop she types nothing, and clicks "Hand in my sort".
   - Right answer: the pile is still "Benefits", and handing in is refused with "Your sort has changed since you saw it". That's what happens if she had left the field before using her phone. "Benefits" is the last name that she gave, and the page says that each move is saved.
   - What it did: the name went back to "Stuff" with no warning, and the sort was handed in with it. Clicking the page's title in place of the button loses the name too.

### For the owner to decide
1. **The order in which people were dealt can be worked out from Sorts alone, without watching the live counts.** Sorts shows each whole hand, and each hand depends on those before it. I had 12 people join and sort in turn, with 50 cards and hands of 20, and replayed the rule for dealing after closing. That fixed the turn of 6 sorts of the 12. People is sent to an admin in the order of joining, so I tied those 6 to their email addresses, all correctly. In six other studies of 26 to 36 cards, it fixed from 1 sort in 10 to 5 in 9. This widens the first question above, since README.md warns only of a researcher who watches. Is "might still guess" enough?
2. **Names that a reader would call the same can split their vote.** Two people wrote "Driver's license", two wrote "Driver’s license" with the curly mark that phones type, and three wrote "Cars". The heading was "Cars". Names also lists "Health care" apart from "Healthcare", and the Turkish "IŞIK" apart from "Işık", though NOTES.md says that spacing and case make no difference. U+202E followed by "xaT" gave a menu with two sections that both read "Tax". The researcher can merge any of these, if they notice.
3. **Menu offers only a section's six best names.** With nine names written for one section, three couldn't be chosen on the page, short of striking or merging others. NOTES.md says that the researcher can choose another participant's name, and gives no limit.
4. **Cells that are pasted from a spreadsheet keep its quotation marks.** A cell with "A" and "B" on two lines gives the cards `"A` and `B"`. They show in the draft, so they can be mended before opening.
