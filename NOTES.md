# Notes

## Rules that always hold
**Matches**
1. A suggested or approved match agrees on flight, color and size, and its claimant isn't the traveler who took the bag.
2. A bag has at most one approved owner, and an owner is given at most one bag for each that they lost.
3. Only an agent approves a match. They're first asked about the claimant by name, and warned of any change to a claim that was on their screen.
4. A pair that has been ruled out isn't suggested or approved until an agent reconsiders it, and nothing that a claimant does takes the ruling out of the desk's sight.
5. An introduction is made only between two reports that are under way, and neither is corrected, withdrawn or closed while it stands. They end together, and only on the approved owner's word. That's the owner's own confirmation or, for a bag at the desk, their current code, which an agent types. Five wrong tries lock a code, and it dies when its approval is called off.
6. A near miss's correction and its approval happen together, or neither does.

**Secrets**

7. Nothing that a traveler is sent depends on another's description, a shelf, what an agent wrote, or a near miss that hasn't been approved. That holds after an introduction too, so no reply shows whether they guessed another's words.
8. A traveler's name and contact information reach another traveler only after an agent has introduced the two, and never over a bag that's at the desk.
9. Nobody but its approved owner is ever sent a bag's code, not even an admin, and it's never mailed.

**Reports**

10. Nobody files a report in another's name, or changes what another has said, except that an agent corrects a bag at the desk.
11. Only an agent logs a bag or marks one as handed in, and that's never undone. A logged bag is in nobody's name. A traveler who has handed one in can't correct it, add to it or withdraw it.
12. The record stays. A description can be added to but never rewritten, a report keeps its filing time and each bag that it's corrected from, and one that has ended never changes.
13. A traveler's mails about a report never arrive out of order.

**Accounts**

14. No account both reports bags and works the desk. So a desk account files no report and is never made a traveler, and an account that has ever reported a bag is given no desk role. One that an earlier release promoted anyway isn't an agent: it keeps People, but sees and decides nothing about others' reports or bags at the desk.
15. A disabled traveler is never approved as a bag's owner, and disabling them ends any handover to them.

**Who may do what**

| Person | Sees | Does |
|-|-|-|
| Visitor | How the desk works | Joins, or signs in |
| Traveler | Their own reports, how many matches each has, the outline of their mix-up, whoever they've been introduced to, and the code for their bag at the desk | Reports, corrects and withdraws bags, adds to a description, says that a bag is back or isn't theirs, and gets a new code |
| Agent | Every report, name, email address, description and shelf, but no phone number or meeting place | Approves, rules out, reconsiders and calls off matches, asks for more detail, closes reports, and invites or disables travelers. Takes bags in, shelves, corrects and adds to them, approves their near misses, and gives them out |
| Admin | What an agent sees | What an agent does, and gives out roles. Disables an agent or another admin, or gives them the other's role |

## Other rules
**Reporting**
- A flight number is read without regard to case, spaces, hyphens or leading zeros, so "ba0117" is BA 117, in a report or in the desk's search.
- A flight can't have landed in the future, or more than 90 days ago.
- A traveler can have 10 reports under way at once, and can file 20 in 24 hours. A bag that they've handed in counts among the 20, but not the 10.
- Each bag needs a description, which can have 10 entries of 500 characters each. A report can be corrected 5 times. Both limits count the traveler's and the desk's together.
- An agent can ask for more detail until there's an introduction or the bag is at the desk. They can't word the question, since it could give the detail away. The request stays until the traveler adds to their description, or hands the bag in.

**Deciding**
- "Ready to compare" goes by filing time, and names a bag's first 5 claimants. A report's own screen compares it with the 100 matches that share the most words, and says how many more there are.
- Shared words approve nobody. Neither bag's own color or size counts as one. Comparisons mark the desk's entries, which come after the traveler's among the 200 words that count.
- While a report's screen stays open, the agent's next decision on a pair is stopped once if someone else has corrected either bag, or added to either description, since that screen showed the pair. That holds even if the correction was put back, or the card went, returned or moved. A claim's own screen shows it even before it has a match.
- Those decisions are approving, ruling out, reconsidering and calling off. The last two are also stopped once if another approval or ruling has taken the place of the one on their card. What the agent changes from that screen doesn't stop them, but what they change from another does.
- An owner's "It isn't my bag", an agent's "Call it off" and disabling the claimant each rule out that pair, and reopen both reports. A bag that's at the desk stays there.
- A ruling is on the desk's screens for both of its reports. If the two bags no longer agree, it says what each now is, and can be reconsidered all the same.
- A claimant who is ruled out can file a new report. The agent is then shown links to their other ones.
- The other traveler's contact information shows until the bag is back or is handed in, or the introduction is called off.

**Drawings**
- A swap or a chain has at least two bags, which all landed on the same day, though their flights may differ.
- If bags look alike, only one way of fitting them together is drawn, and it says so. The desk's goes by the words that the descriptions share. A traveler's can't, so the two may differ until the agent has decided.
- A better match only hides a swap or a chain if it's drawn itself. So when the best matches lead nowhere, the desk draws what the weaker ones make.
- A day's drawings have room for 20,000 pairs of bags that look alike. Past that, the bags with the most lookalikes are left out of them, though not out of the comparisons, and the desk is told.
- A logged bag can begin a chain, held by "the desk", which isn't counted or numbered as a traveler.
- A bag that was handed in is marked as at the desk, and until it's approved its line says that its traveler "may have taken" it. In a traveler's drawing that line names nobody, even someone whom they've met over another bag.

**At the desk**
- A logged bag is checked as a traveler's is, and a shelf has 1 to 40 characters and isn't blank. An agent can log any number, and disabling that agent doesn't affect them.
- Any held report that's under way can be marked as handed in, even if it has an approved owner, and the agent is asked first. Its traveler's page then says "Handed in at the desk".
- "At the desk" goes from the earliest arrival, and has each bag's shelf and whether it's unclaimed, ready to compare or awaiting collection. One that's awaiting collection is also among those that are waiting for their owner to confirm.
- A bag leaves that list when its report ends, and its shelf can't then be changed. Its own screen says which agent took it in and which gave it out, and when, and has its last shelf.
- Once a bag is both at the desk and approved, its owner's page has a random six-digit code. The desk's screen for the owner's report then links to the bag's, by "Give the bag out".
- Spaces in a typed code are ignored. Anything but six digits is refused, and isn't a try. A locked code refuses even the right one, and both screens say so.
- The owner can get a new code at any time. It differs from the one that it replaces, and has five tries of its own. Each approval gets a new code too.

**Near misses**
- The desk's screen for either report lists its near misses below any suggestions, each with both descriptions and what differs. It has the five with the most words in common, the earliest filed first among equals, and says how many more there are. They affect no status, count or drawing.
- "Correct ours and approve" first asks, naming the claimant and what will be corrected. If their card goes meanwhile, so does the question.
- Its correction is one of the bag's 5. So it's refused after 5 of them, or for a day that's more than 90 days ago, though the near miss is listed.

**Mail**
- Travelers are mailed when they're introduced, when their bag is ready to collect, when either is called off, when the desk asks for more or closes their report, and when a bag that they held is back. A suggestion alone sends no mail.
- A traveler who hands a bag in is mailed a receipt, and after that only when the report ends. Other mail about it that's waiting to go is dropped.
- A mail that the relay puts off is tried again, unless a later one about that report has been tried meanwhile. Then it's dropped. One traveler's mail doesn't wait for another's.

**Accounts**
- People asks before it gives a traveler a desk role, since that can't be undone, even by inviting them again. An invitation that hasn't been accepted can be deleted.
- While a traveler is disabled, their lost reports aren't suggested, counted among anyone's matches or drawn, though they take up room in a day's drawings until an agent closes them. Enabling the account brings them back.
- Disabling mails both travelers of each handover that it ends, as "Call it off" does. A bag that the disabled traveler holds is matched and introduced like any other, since its owner needs it.
- The desk sees "Account disabled" by a traveler's name, in comparisons and in its list of reports. Other travelers aren't told.
