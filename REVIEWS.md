# Reviews

## 2027-01-09, at 1edbf82
I read the server and the page, and ran the built server with scripts and in Chromium. I tried strangers and visitors, repeated requests, and agents or admins who act at once, and killed the server with mail waiting. I also tried odd flights, days, blanks and searches, a traveler's address as ADMIN_EMAIL, full mailboxes, screens that change under an agent, a reload with text typed, and floods with the longest descriptions. I found no leak of a description, a contact or a code, and no lost data.

Below, Ed and Flo are agents, and a bag is a medium black one from BA 117 unless it says otherwise.

### Bugs
**1. "Correct ours and approve" goes through after the claim has changed, if its card left the screen in between.**
- Input: Ed logs a bag with "Panda sticker, yellow strap". Ann has lost a blue one with "Panda sticker", and Ed has that near miss on his screen. Ann corrects hers to large blue. Two seconds later she adds "No sticker after all", and corrects it to medium green. Ed clicks the button, without having reloaded.
- Right: the click is refused, as it is when she goes straight from blue to green. The ticket refuses it "if either bag or description has changed since the agent read it", and NOTES.md adds "even if that was then put back".
- Seen, in Chromium: the card went and came back, and the first click made the bag green and approved Ann, with no warning.

**2. Travelers with full descriptions can take down the desk's first screen.**
- Input: each account files 5 lost and 5 held bags, all alike, with 28 accounts to a day, which is just under a day's 20,000 pairs. Every report has the same 10 entries. Each entry is 250 Chinese characters with spaces between, and no character is used twice. All of that is within the limits, and anyone can join, though only an attacker would do it.
- Right: the screen answers in a few seconds. test/crowded_flight.py allows 5 for a flood of 980 reports.
- Seen: `desk/overview` took 3.3 s with 28 accounts, and 11.4 s with 98 (980 reports). With 280 it failed with a 504 after 30 s. The screen of an unrelated bag from one of those days took 3 to 4 s. With entries of 125 three-letter words, 98 accounts took 5.7 s.
- Also seen: 10 accounts that each claim one real bag 10 times, with 10 entries of "a a a …", make its screen 15 MB, which Chromium took 13 s to draw.

**3. A ruling can be reconsidered while the two bags disagree.** This is minor.
- Input: Ed rules out Bo's claim to a logged bag, and Bo corrects his bag to blue. Ed then sends `decisions/reconsider` for that ruling, as a screen that's behind would.
- Right: it's refused. NOTES.md says that the desk "can only reconsider it while the two bags agree".
- Seen: it was accepted, the ruling was removed, and Bo became a near miss.

### For the owner to decide
I saw each of these. They follow the notes or aren't ruled out by them, but could hurt someone.
1. **One click can approve a claimant whom the agent never read.** Ed is about to click Bo's "Correct ours and approve". Di files a near miss with more words in common, and her card takes the place of Bo's, with the same button under the pointer. A click 0.3 s later made the bag green and approved Di. Should the button ask first and name the claimant, as an ordinary approval does?
2. **A claimant can hide that they were ruled out.** Cy is ruled out, corrects that report to a large red bag, and claims the same bag again in a new one. The comparison links to the old report, but neither screen shows the ruling. Should the desk always see a bag's rulings?
3. **One account can push the owner off a bag's screen.** Di files five claims in other colors, each with "ribbon sticker strap tag dent yellow orange". Those fill the five places, above Bo's true "Panda sticker". None can be dismissed, short of closing it or disabling Di, and the desk's first screen doesn't list the bag as ready to compare. Should a near miss have "Not a match"?
4. **Initials, short numbers and Chinese count as no words in common.** "Initials BT" and "BT on the lid" share 0, as do "Number 42" and "42", and "把手上有红色丝带" and "红色丝带在把手上". That count now chooses which five near misses are shown.
5. **A mail that the relay refuses isn't tried again, and the desk isn't told.** After "552 mailbox full", "Your bag is at the luggage desk" was given up on its first try. Only the server's log said so.
6. **A bag can be closed just after it's been handed in.** Ed has "Close this report?" open for a bag that Ann holds, and Flo marks it as handed in. Ed's "Yes" goes through with no warning, and the bag leaves "At the desk" for good while it's on a shelf.
7. **A traveler can use up the desk's corrections.** If Ann corrected her report 5 times before handing the bag in, its near misses can't be approved. The desk is told to close it and log it again, and rulings don't carry over to a new report.
8. **Two claimants with one name look the same.** A comparison has no email address, so an agent who suspects one "Bo" can't tell which to disable under People.

## 2027-01-09, at 6c599fd
The code is as it was for the review above, so I looked where that one didn't:
- Upgrading the data of four earlier releases and going back to each, a data file that's cut short, and a missing data folder.
- A mail relay that's down for a while, unusual email addresses, and an invitation under `stet run --watch`.
- 36 random runs of 220 steps on the built server, with logged bags and disabled accounts. After each step, a model of my own checked the queue and the count of near misses, and I checked that the drawings join up and that no traveler was sent another's words or name.
- In Chromium: double clicks, a held key, Back with a dialog open, two people at one browser, an agent who is disabled with a screen open, odd addresses, far time zones, and names in other scripts.
- 31,000 reports, and 40 open pages on a crowded flight. Nothing took over a second.

I found no leak and no lost data. I couldn't try the Dockerfile, out/backup or the verifying part of `stet release --verify`, since this machine lacks those tools. Names and bags are as above.

### Bugs
**1. After the mail relay has been down, a traveler's last mail can say the opposite of what's true.**
- Input: Bo has been introduced to Ann. The relay answers 421 for 10 seconds, and at the start of those Ed calls that off. Once it's back, Ed approves Bo for a logged bag.
- Right: Bo's last mail says that his bag is at the desk. The mails have no time in them, and name the same bag, so he can only go by their order.
- Seen: he got "Your bag is at the luggage desk", and 5 s later "An introduction has been called off", both "about the medium black bag from BA 117". His bag was awaiting collection.
- Also seen, the other way round: the relay answers 451 for Bo for 2 minutes, during which Ed approves him. Ed then calls that off. Bo got "An introduction has been called off", and 3 minutes later "Your bag is at the luggage desk", when his report had no match. The server had his status right both times, so signing in clears it up.

**2. The first bug of the review above affects an ordinary approval too.**
- Input: Ann holds a bag with "Panda", Bo claims it with "Panda", and Ed has that comparison on his screen. Bo corrects his bag to blue, adds "No panda after all", and corrects it back to black. Ed clicks "Introduce them" and "Yes", without having reloaded.
- Right: he's stopped once, since the description has grown since he read it. src/decisions.tests and src/main.tests expect that when the card stays on the screen.
- Seen, in Chromium: the two were introduced on the first try, with no warning.

### For the owner to decide
I saw each of these. They follow the notes or aren't ruled out by them, but could hurt someone.
1. **Typing the code ends both reports before the owner has seen the bag.** Ed types Bo's code, is shown the shelf, and fetches the bag, which turns out to be Cy's. Neither "Call it off" nor "It isn't my bag" is accepted now, and Cy's page says "No match yet". The bag has to be logged again, and Bo has to file again. Should the screen say to show the bag first, or should giving out be undoable for a while?
2. **One click on "Disable" undoes an approval, and "Enable" doesn't bring it back.** People doesn't ask first, or say that Bo has a bag waiting. After Disable and then Enable, Bo has no code, his page says "No match yet", and the desk lists his bag as "Unclaimed". Only an agent who opens one of the two reports finds the ruling.
3. **A wrong near miss can hide the real owner.** Cy's blue bag is a near miss for a logged black one, and so is Bo's black one from AA 6135. Ed approves Bo, who says "It isn't my bag". The bag stays on AA 6135, as the ticket asks, so it now differs from Cy's in two things, and neither screen lists the other. Should the desk be prompted to put the correction back?
4. **A claimant can take the bag and then say "It isn't my bag".** Ann has no button to say that she has handed it over. Her report opens again, Ed introduces Cy, and Cy is told "Ann has your bag". While she's introduced, she also can't object to a claimant, or stop showing him her contact information.
5. **The form fills in the day, and a wrong day never matches.** Ann reports a bag from yesterday's flight. Cy reports his loss this morning, and leaves "Day it landed" at today. Neither has a match, and the desk has no hint, since a bag that a traveler keeps has no near misses. Someone with a 20-day-old report under way is given that one's flight and day instead. Should the day start blank?
6. **A bag that's logged when it should have been marked as handed in can get two owners.** Ann has reported a bag, and Ed logs it as found. Neither screen mentions the other report. Bo is given a code for one, and Cy is introduced to Ann for the other. README.md names duplicates as a limit, but this one is an easy slip at the counter.
7. **An owner is still told to meet a holder whom the desk has disabled.** Bo's page goes on saying "Di has your bag" and "arrange to meet". The desk's first screen says "Di has been introduced to Bo", without "Account disabled".
8. **A traveler can be named "the desk".** The desk's list then says "the desk has it" of a bag that they hold. Once introduced, the owner reads "the desk has your bag", above that traveler's own address.
9. **The desk's search can't find an owner by their email address, or a bag by its shelf.** A short name finds too much: "di" finds every medium bag.
