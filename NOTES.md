# Notes

## Rules that always hold
**Matches**
1. A suggested or approved match agrees on flight, color and size, and its claimant isn't the traveler who took the bag.
2. A bag has at most one approved owner, and an owner is given at most one bag for each that they lost.
3. Only a desk agent approves an introduction, and never one whose account has reported a bag.
4. A pair of reports that has been ruled out isn't suggested or approved, unless an agent reconsiders it.
5. An introduction is made only between two reports that are under way, and they end together, when the approved owner confirms that the bag is back. Nobody else can confirm that. For a bag at the desk, rule 15 says how they do.

**Secrets**

6. A claimant never sees the holder's detail, even after an introduction, and nothing that they're shown depends on its words. The same goes for a holder and the claimant's description. No reply to a traveler shows whether they guessed another's words.
7. A traveler's name and contact information reach another traveler only after an agent has introduced the two.

**Reports**

8. Nobody files a report in a desk account's name, or in someone else's. A bag that an agent logs is in nobody's. Nobody changes what someone else has said, except that an agent corrects a bag at the desk.
9. A description can be added to, but never rewritten, and a report keeps each bag that it's corrected from. So every guess stays on record for the agent to read.
10. While a report has an introduction, it isn't corrected, withdrawn or closed.
11. A report that has ended stays as it is.
12. A report's filing time is when it was filed, and never changes.

**Accounts**

13. No account is ever both a claimant and someone who could read holders' details. So an agent or an admin is never made a traveler, but can be disabled, or given the other's role. And an account that has ever reported a bag is given no desk role, so its traveler has to be invited at another address.
14. A disabled traveler is never approved as a bag's owner, and disabling them ends any handover to them.

**Bags at the desk**

15. A bag at the desk is returned only on its approved owner's current code, which an agent types. Five wrong tries lock a code, and it dies when its approval is called off.
16. Nobody but that owner is ever sent the code, not even an admin, and it's never mailed.
17. No traveler is shown a shelf, or a detail that an agent wrote.
18. A bag at the desk shows no traveler another's name or contact.
19. Only an agent logs a bag or marks one as handed in, and that's never undone. Its traveler can't then correct it, add to it or withdraw it.

**Near misses**

20. A near miss's correction and its approval happen together, or neither does.
21. Nothing that a traveler is shown depends on a near miss, until it's approved.

**What people are told**

22. Nobody is approved without the agent being asked about them by name, and warned of any change to a claim that was on their screen.
23. A traveler's mails about a report never arrive out of order.
24. Nothing that a claimant does takes a ruling out of the desk's sight.

**Who may do what**

| Person | Sees | Does |
|-|-|-|
| Visitor | How the desk works | Joins, or signs in |
| Traveler | Their own reports, how many matches each has, the outline of their mix-up, whoever they've been introduced to, and the code for their bag at the desk | Reports, corrects and withdraws bags, adds to a description, says that a bag is back or isn't theirs, and gets a new code |
| Desk agent | Every report, name, email address, description and shelf | Approves, rules out, reconsiders and calls off matches, asks for more detail, closes reports, and invites or disables travelers. Takes bags in, shelves, corrects and adds to them, approves their near misses, and gives them out |
| Admin | What an agent sees | What an agent does, and gives out roles |

An agent or an admin whom an earlier release promoted after they'd reported a bag sees nobody else's reports, and decides nothing about them. Nor can they see or handle bags at the desk. They keep People, where disabling a claimant ends that handover as usual.

## Other rules
- A flight is its number and the day that it landed.
- One bag is one report. A suitcase that's reported twice is for the agent to notice, and close.
- Shared words are only a hint for the agent. Guessing is held back by the limits on reports below, and by nothing else.
- Only the owner confirms that a bag is back, however long that takes.
- No report or description is ever deleted.
- A flight number is read without regard to case, spaces, hyphens or leading zeros, so "ba0117" is BA 117, in a report or in the desk's search.
- A flight can't have landed in the future, or more than 90 days ago.
- A traveler can have 10 reports under way at once, and can file 20 in 24 hours. A bag that they've handed in counts among the 20, but not the 10. A report can be corrected 5 times. A description can have 10 entries, of 500 characters each.
- A description is required for each bag. An agent can ask for more until there's an introduction, but can't word the question, since it could give the detail away. The request stays until the traveler adds to their description, or hands the bag in.
- While a report's screen stays open, the agent's next decision on a pair is stopped if someone else has corrected either bag, or added to either description, since that screen showed the pair. That holds even if the correction was put back, or the card went, returned or moved. They're warned, and the next try goes through.
- Those decisions are approving, ruling out, reconsidering and calling off. A claim's own screen counts as showing it even before it has a match. What the agent changes from that screen doesn't stop them, but what they change from another does.
- A claimant who is ruled out can file a new report. The agent is then shown links to their other ones.
- The other traveler's contact information shows until the bag is back or is handed in, or the introduction is called off. The desk never sees a phone number or a meeting place.
- An owner's "It isn't my bag" and an agent's "Call it off" both rule out that pair, and reopen both reports.
- A ruling outlasts a correction, and is on the desk's screens for both of its reports. If the two bags no longer agree, it says what each now is, and can still be reconsidered.
- The bags in a swap or a chain all landed on the same day, though their flights may differ.
- If bags look alike, only one way of fitting them together is drawn, and it says so. The desk's goes by the words that the descriptions share. A traveler's can't, so the two may differ until the agent has decided.
- A better match only hides a swap or a chain if it's drawn itself. So when the best matches lead nowhere, the desk draws what the weaker ones make.
- A day's drawings have room for 20,000 pairs of bags that look alike. Past that, the bags with the most lookalikes are left out of them, and the desk is told. Those can still be compared and introduced.
- The desk's list names a bag's first 5 claimants. A report's own screen compares it with the 100 matches that share the most words, and says how many more there are.
- Travelers are mailed when they're introduced, when that's called off, when the desk asks for more or closes their report, and when a bag that they held is back. A suggestion alone sends no mail.
- A mail that the relay puts off is tried again, unless a later one about that report has been tried meanwhile. Then it's dropped. One traveler's mail doesn't wait for another's.
- People asks before it gives a traveler a desk role, since that can't be undone. Inviting an agent again can't make them a traveler either, but an invitation that hasn't been accepted can be deleted.
- While a traveler is disabled, their lost reports aren't suggested, counted among anyone's matches or drawn. Enabling the account brings those back. They do still take up room in a day's drawings, until an agent closes them.
- Disabling a traveler calls off each introduction under way in which they're the claimant, with the ruling and the mail of "Call it off". That ruling stays once they're enabled. A bag that's back stays so.
- A bag that a disabled traveler holds is still matched and introduced, and its owner is told how to reach them.
- The desk sees "Account disabled" by a traveler's name, in comparisons and in its list of reports. Other travelers aren't told.

**At the desk**
- A logged bag's flight, day, color, size and detail are checked as a traveler's are, and a shelf has 1 to 40 characters and isn't blank. There's no limit on how many are logged. One doesn't count as its agent's report, and disabling them doesn't affect it.
- Any held report that's under way can be marked as handed in, and the agent is asked first. It keeps its detail, filing time, rulings and approved owner, and is never suggested for a bag that its traveler lost.
- That traveler is mailed a receipt, and after that only when the report ends. Other mail about it that's still waiting to go is dropped. Their page says "Handed in at the desk", and has only their own words.
- An agent can't ask for more about a bag at the desk, but corrects it or adds to its detail. The 5 corrections and 10 entries include the traveler's. Comparisons mark the desk's entries.
- "At the desk" goes from the earliest arrival, and has each bag's shelf and whether it's unclaimed, ready to compare or awaiting collection. "Ready to compare" still goes by filing time.
- A bag leaves that list when its report ends, and its shelf can't then be changed. Its own screen says which agent took it in and which gave it out, and when, and still has its last shelf. A bag that's awaiting collection is also among those that are waiting for their owner to confirm.
- A logged bag can begin a chain, held by "the desk", which isn't counted or numbered as a traveler. A bag that was handed in keeps its place, marked as at the desk, and until it's approved its line says that its traveler "may have taken" it. In a traveler's drawing its line names nobody, even someone whom they've met over another bag. One bag alone is still no chain, so it isn't drawn.
- Once a bag at the desk has an approved owner, whichever came first, they're mailed to sign in, and their page has a random six-digit code. They can still say "It isn't my bag".
- While it's awaiting collection, the desk's screen for the owner's report has a link to the bag's, "Give the bag out".
- Spaces in a typed code are ignored. Anything but six digits is refused, and isn't a try. A locked code refuses even the right one, and both screens say so.
- The owner can get a new code at any time. It differs from the one that it replaces, and has five tries of its own. Each approval gets a new code too, and a bag whose approval is called off stays at the desk.

**Near misses**
- A bag at the desk and a lost report, both under way and with no approval, are a near miss if they differ in just one of the color, the size, the flight number, or the day, by one day. A bag that a traveler keeps has none.
- A pair that rule 1, 4 or 14 bars isn't listed or counted as a near miss, just as it isn't suggested.
- The desk's screen for either lists its near misses below any suggestions, each with both descriptions and what differs. It has the five with the most words in common, the earliest filed first among equals, and says how many more there are. Neither bag's own color or size counts as a word in common.
- "Correct ours and approve" corrects the desk's bag to the claimant's and approves them, with the usual code and mail. It first asks, naming the claimant and what will be corrected. If their card goes meanwhile, so does the question. The correction is one of the bag's 5, and stays if the approval is called off.
- It's refused where a correction would be: after 5 of them, or for a day that's more than 90 days ago. Such a near miss is still listed.
- Near misses don't affect a report's status, the counts or the drawings.
