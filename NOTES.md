# Notes

## Open questions
- **Should an agent who was promoted after reporting a bag, by an earlier release, lose People?** They keep it, with every name and email address, until an admin disables them. Refusing it could leave a desk with no admin who can use it.

## Rules that always hold
**Matches**
1. A suggested or approved match agrees on flight, color and size, and is between two different travelers.
2. A bag has at most one approved owner, and an owner is given at most one bag for each that they lost.
3. Only a desk agent approves an introduction, and never one whose account has reported a bag.
4. A pair of reports that has been ruled out isn't suggested or approved, unless an agent reconsiders it.
5. An introduction is made only between two reports that are under way, and they end together, when the approved owner confirms that the bag is back. Nobody else can confirm that.

**Secrets**

6. A claimant never sees the holder's detail, even after an introduction, and nothing that they're shown depends on its words. The same goes for a holder and the claimant's description. No reply to a traveler shows whether they guessed another's words.
7. A traveler's name and contact information reach another traveler only after an agent has introduced the two.

**Reports**

8. Nobody files a report from a desk account, or in someone else's name. Nobody changes what someone else has said.
9. A description can be added to, but never rewritten, and a report keeps each bag that it's corrected from. So every guess stays on record for the agent to read.
10. While a report has an introduction, it isn't corrected, withdrawn or closed.
11. A report that has ended stays as it is.
12. A report's filing time is when it was filed, and never changes.

**Accounts**

13. No account is ever both a claimant and someone who could read holders' details. So an agent or an admin is never made a traveler, but can be disabled, or given the other's role. And an account that has ever reported a bag is given no desk role, so its traveler has to be invited at another address.
14. A disabled traveler is never approved as a bag's owner, and disabling them ends any handover to them.

**Who may do what**

| Person | Sees | Does |
|-|-|-|
| Visitor | How the desk works | Joins, or signs in |
| Traveler | Their own reports, how many matches each has, the outline of their mix-up, and whoever they've been introduced to | Reports, corrects and withdraws bags, adds to a description, and says that a bag is back or isn't theirs |
| Desk agent | Every report, name, email address and description | Approves, rules out, reconsiders and calls off matches, asks for more detail, closes reports, and invites or disables travelers |
| Admin | What an agent sees | What an agent does, and gives out roles |

An agent or an admin whom an earlier release promoted after they'd reported a bag sees nobody else's reports, and decides nothing about them. They can still use People, where disabling a claimant ends that handover as usual.

## Other rules
- A flight is its number and the day that it landed.
- One bag is one report. A suitcase that's reported twice is for the agent to notice, and close.
- Shared words are only a hint for the agent. Guessing is held back by the limits on reports below, and by nothing else.
- Only the owner confirms that a bag is back, however long that takes.
- No report or description is ever deleted.
- A flight number is read without regard to case, spaces, hyphens or leading zeros, so "ba0117" is BA 117, in a report or in the desk's search.
- A flight can't have landed in the future, or more than 90 days ago.
- A traveler can have 10 reports under way at once, and can file 20 in 24 hours. A report can be corrected 5 times. A description can have 10 entries, of 500 characters each.
- A description is required for each bag. An agent can ask for more until there's an introduction, but can't word the question, since it could give the detail away. The request stays until the traveler adds to their description.
- A claimant who is ruled out can file a new report. The agent is then shown links to their other ones.
- The other traveler's contact information shows until the bag is back, or the introduction is called off. The desk never sees a phone number or a meeting place.
- An owner's "It isn't my bag" and an agent's "Call it off" both rule out that pair, and reopen both reports.
- A ruling outlasts a correction. The desk is only shown it, and can only reconsider it, while the two bags agree.
- The bags in a swap or a chain all landed on the same day, though their flights may differ.
- If bags look alike, only one way of fitting them together is drawn, and it says so. The desk's goes by the words that the descriptions share. A traveler's can't, so the two may differ until the agent has decided.
- A better match only hides a swap or a chain if it's drawn itself. So when the best matches lead nowhere, the desk draws what the weaker ones make.
- A day's drawings have room for 20,000 pairs of bags that look alike. Past that, the bags with the most lookalikes are left out of them, and the desk is told. Those can still be compared and introduced.
- The desk's list names a bag's first 5 claimants. A report's own screen compares it with the 100 matches that share the most words, and says how many more there are.
- Travelers are mailed when they're introduced, when that's called off, when the desk asks for more or closes their report, and when a bag that they held is back. A suggestion alone sends no mail.
- People asks before it gives a traveler a desk role, since that can't be undone. Inviting an agent again can't make them a traveler either, but an invitation that hasn't been accepted can be deleted.
- While a traveler is disabled, their lost reports aren't suggested, counted among anyone's matches or drawn. Enabling the account brings those back. They do still take up room in a day's drawings, until an agent closes them.
- Disabling a traveler calls off each introduction under way in which they're the claimant, with the ruling and the mail of "Call it off". That ruling stays once they're enabled. A bag that's back stays so.
- A bag that a disabled traveler holds is still matched and introduced, and its owner is told how to reach them.
- The desk sees "Account disabled" by a traveler's name, in comparisons and in its list of reports. Other travelers aren't told.
