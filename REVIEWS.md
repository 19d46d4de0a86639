# Reviews

## 2027-01-09, at 1edbf82
I read the server and the page, and ran the built server with scripts and in Chromium. I tried strangers and visitors, repeated requests, and agents or admins who act at once, and killed the server with mail waiting. I also tried odd flights, days, blanks and searches, a traveler's address as ADMIN_EMAIL, full mailboxes, screens that change under an agent, a reload with text typed, and floods with the longest descriptions. I found no leak of a description, a contact or a code, and no lost data.

Below, Ed and Flo are agents, and a bag is a medium black one from BA 117 unless it says otherwise.

### Bugs
**1. "Correct ours and approve" goes through after the claim has changed, if its card left the screen in between.**
- Input: Ed logs a bag with "Panda sticker, yellow strap". Ann has lost a blue one with "Panda sticker", and Ed has that near miss on his screen. Ann corrects hers to large blue. Two seconds later she adds "No sticker after all", and corrects it to medium green. Ed clicks the button, without having reloaded.
- Right: the click is refused, as it is when she goes straight from blue to green. The ticket refuses it "if either bag or description has changed since the agent read it", and NOTES.md adds "even if that was then put back".
- Seen, in Chromium: the card went and came back, and the first click made the bag green and approved Ann, with no warning.

**2. Travelers with full descriptions can take down the desk's first screen.**
- Input: each account files 5 lost and 5 held bags, all alike, with 28 accounts to a day, which is just under a day's 20,000 pairs. Every report has the same 10 entries. Each entry is 250 Chinese characters with spaces between, and no character is used twice. All of that is within the limits, and anyone can join, though only an attacker would do it.
- Right: the screen answers in a few seconds. test/crowded_flight.py allows 5 for a flood of 980 reports.
- Seen: `desk/overview` took 3.3 s with 28 accounts, and 11.4 s with 98 (980 reports). With 280 it failed with a 504 after 30 s. The screen of an unrelated bag from one of those days took 3 to 4 s. With entries of 125 three-letter words, 98 accounts took 5.7 s.
- Also seen: 10 accounts that each claim one real bag 10 times, with 10 entries of "a a a …", make its screen 15 MB, which Chromium took 13 s to draw.

**3. A ruling can be reconsidered while the two bags disagree.** This is minor.
- Input: Ed rules out Bo's claim to a logged bag, and Bo corrects his bag to blue. Ed then sends `decisions/reconsider` for that ruling, as a screen that's behind would.
- Right: it's refused. NOTES.md says that the desk "can only reconsider it while the two bags agree".
- Seen: it was accepted, the ruling was removed, and Bo became a near miss.

### For the owner to decide
I saw each of these. They follow the notes or aren't ruled out by them, but could hurt someone.
1. **One click can approve a claimant whom the agent never read.** Ed is about to click Bo's "Correct ours and approve". Di files a near miss with more words in common, and her card takes the place of Bo's, with the same button under the pointer. A click 0.3 s later made the bag green and approved Di. Should the button ask first and name the claimant, as an ordinary approval does?
2. **A claimant can hide that they were ruled out.** Cy is ruled out, corrects that report to a large red bag, and claims the same bag again in a new one. The comparison links to the old report, but neither screen shows the ruling. Should the desk always see a bag's rulings?
3. **One account can push the owner off a bag's screen.** Di files five claims in other colors, each with "ribbon sticker strap tag dent yellow orange". Those fill the five places, above Bo's true "Panda sticker". None can be dismissed, short of closing it or disabling Di, and the desk's first screen doesn't list the bag as ready to compare. Should a near miss have "Not a match"?
4. **Initials, short numbers and Chinese count as no words in common.** "Initials BT" and "BT on the lid" share 0, as do "Number 42" and "42", and "把手上有红色丝带" and "红色丝带在把手上". That count now chooses which five near misses are shown.
5. **A mail that the relay refuses isn't tried again, and the desk isn't told.** After "552 mailbox full", "Your bag is at the luggage desk" was given up on its first try. Only the server's log said so.
6. **A bag can be closed just after it's been handed in.** Ed has "Close this report?" open for a bag that Ann holds, and Flo marks it as handed in. Ed's "Yes" goes through with no warning, and the bag leaves "At the desk" for good while it's on a shelf.
7. **A traveler can use up the desk's corrections.** If Ann corrected her report 5 times before handing the bag in, its near misses can't be approved. The desk is told to close it and log it again, and rulings don't carry over to a new report.
8. **Two claimants with one name look the same.** A comparison has no email address, so an agent who suspects one "Bo" can't tell which to disable under People.
