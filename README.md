# I Have Your Suitcase

A luggage desk's matcher, for travelers who left the airport with the wrong bag. They report the flight, color, size and an outside detail of the bag that they lost, and of any that they took. The app suggests matches, and draws the swaps, three-way mix-ups and longer chains among them. A desk agent compares the two descriptions and introduces the travelers, and the owner confirms when the bag is back. A bag that's found or handed in waits at the desk, and its owner collects it with a code. If it differs from a lost bag in just one thing, the desk is shown that near miss, and can correct its own record and approve the claimant in one step.

    ADMIN_EMAIL=you@example.com ADMIN_PASSWORD=choose-a-password stet run --watch

Open http://127.0.0.1:8081, which needs Node 22.15 or later. The admin can work the desk, and invites other agents under People. Admins can disable each other, or make each other agents. Travelers create their own accounts, with a code that's mailed to them, and on your own machine that mail is printed instead. To see a match, report a bag as lost from one account and as taken from another. The server also starts with no settings, but then has nobody at the desk.

NOTES.md has the rules, and REVIEWS.md has what each review found. Start reading the code at src/rows.stet, src/rules.stet and src/access.stet. The page is in site/src/.

## What's proved
`stet prove` shows these of the server, for every call that returns. It takes Stet's store and sign-in on trust, including who the caller is. What the page shows, and what it sends when someone clicks, is only tested.

A "bag" here is one report, so a suitcase that's reported twice is two. An "agent" includes an admin. An account that an earlier release promoted after it had reported a bag isn't an agent here, though it can still read names and use People.

**Every change that the server saves keeps these rules** (src/rules.stet). They say what can't happen, so that the right people *can* do these things is only tested. They say nothing of rows that another release saved.

Matches:
- An approved match agrees on flight, color and size, and its claimant isn't the traveler who took the bag.
- Neither bag is corrected while a match stands. Only a bag that's already at the desk can be corrected as it's approved.
- A bag has at most one approved owner, and a lost bag is matched to at most one held bag.
- Only an agent approves a match or closes a report. No pair is both approved and ruled out.
- An introduction is made only between two reports that are under way, and they end together.
- If a traveler holds the bag, only its approved owner can confirm that it's back.
- No bag is on its way to a traveler on the list of disabled accounts. Only People disables or enables an account, and it updates that list as it does. Adding those that an earlier release disabled is only tested.

Reports:
- Nobody files a report in another's name, or changes another's contact information.
- Until a bag is at the desk, only its traveler corrects or withdraws its report, or adds to its description.
- Nobody rewrites a description, and a report keeps each bag that it's corrected from.
- A report that has ended never changes, and nor does its description.
- Each filing, ending, introduction and ruling is saved with the time that it happened, and a filing time never changes.
- Only an agent asks for more detail. The request stays until the description is added to, or the bag is handed in.
- That the desk is shown earlier bags, and that its queue goes by those times, is only tested.

Accounts (src/main.stet and src/people.stet too):
- An account with a desk role files no report in its own name, and is never made a traveler.
- An account that has reported a bag is given no desk role.

Bags at the desk (src/collection.stet too):
- Only an agent logs a bag or marks one as handed in. That's saved with who did it, the time and a shelf, and is never undone.
- From then on, only an agent corrects it, adds to it or changes its shelf, and nobody withdraws it.
- It has a code just if it has an approved owner, so calling that off ends the code. Only that owner replaces the code, and the new one differs. That codes are random is only tested.
- It's marked as returned only when an agent gives its current code, and never once five wrong tries have been counted against that code.
- Every wrong code has to count as a try, and the agent has to be told that it's wrong. What's proved is that a try is counted whenever the answer is "wrong". That every wrong code gets that answer is only tested, and so is reading the typed text as six digits.

**Suggestions** (src/matching.stet):
- A held bag and a lost one are suggested just when all of these are true, and none is missed:
  - They agree on flight, color and size, and aren't the same traveler's.
  - Neither report has ended or has an introduction, and the pair hasn't been ruled out.
  - The claimant isn't on the list of disabled accounts.
- How screens list and count them, and which a crowded one has room for, is only tested.

**Near misses** (src/near_misses.stet, src/decisions.stet and src/main.stet):
- A bag at the desk and a lost one are a near miss just when they'd be suggested but for one difference: the color, the size, the flight number, or one day. None is missed, and the part that's named is the one that differs. Which five a screen shows, and its count of the rest, is only tested.
- When "Correct ours and approve" goes through, the two were a near miss, with the bags that the click named. The desk's bag now agrees with the claimant's, that claimant is approved, and their report is as it was. A refused click saves nothing, which is the store's doing.
- The click has to be refused where a correction would be, or if anything has changed since the agent read it. Apart from comparing those two bags, that's only tested.
- Only the desk's screen for a report and that button look for near misses, and both refuse a traveler first. That nothing else a traveler is sent depends on one is only tested.

**Rulings** (src/review.stet):
- The desk's screen for a report is sent every ruling that's saved about it, whatever has been corrected or has ended since. Only an agent removes one (src/rules.stet). That the page draws them, with who ruled and what each bag now is, is only tested.

**Who can read a secret** (src/access.stet, which every query and mutation has to go through for these):
- A description: only its author, or an agent.
- A name: only its owner, a desk account, or a traveler who has been introduced to them. The introduction mustn't have been called off, or be for a bag that came to the desk.
- Contact information: only its traveler, or one who has such an introduction to them, and only until the bag is back.
- A shelf, or what an agent wrote: only an agent.
- A saved code: only its bag's approved owner, with their own reports. So no desk screen or mail reads one. Only giving a bag out compares a guess with it.

**What a traveler is sent** (src/privacy.stet, src/mix_ups.stet and src/main.stet):
- Today's queries about bags and a traveler's own account, including the drawings and the desk's screens, give a traveler the same reply or refusal whatever these say:
  - Another traveler's description, the desk's words, a shelf, or another's code.
  - The name or contact of someone they haven't been introduced to. An introduction for a bag that came to the desk doesn't count.
- A new query can't read any of those until it's listed in src/main.stet.
- No mutation or mail reads a description, a name, or another traveler's contact. So filing a report or adding to one can't show whether the words are another's.
- In a traveler's drawing, the line for a bag that came to the desk has no name. Someone whom they've met over another bag is still named for that one, and in the ring.

The proofs about secrets don't cover how long a reply takes, or the email addresses that sign-in keeps. And only tests would notice a leak by one of these ways:
- The four mutations that draw a code have it before it's saved, and the one that changes a shelf reads it.
- A mutation or a new query could count a description's entries, or call a query that's listed.
- A function that's added to src/state.stet or src/rows.stet could compare a secret with a guess.

## What's checked as it runs
- Each rule in src/rules.stet is also checked at every change, which isn't saved if it breaks one.
- One of those is only checked, and not proved: a change to the list of disabled accounts has to agree with sign-in.
- A new release doesn't start unless the introductions that it finds agree on their bags, give nobody two bags for one, send none to a traveler who is listed as disabled, have reports that ended together or not at all, and have a code just if their bag came to the desk.

## What's only tested
`stet test --thorough --scripts` covers the rest, which includes:
- That the right people *can* do and see those things. Drawn steps are taken on both the server and a plain model, which have to accept the same ones and show each traveler the same reports (src/model.tests). The model's bags are handed in, and have near misses, but none is logged.
- That an agent is asked about a claimant by name before approving them, and is warned of a change to what their screen showed. Every button is tried, and drawn changes are made under an open screen (src/open_screens.tests).
- That no mutation gives away a description, a name or an email address in some other way. Those tests play a story twice with different secrets, through a request for more, a ruling, an introduction, a calling off, a rejection and a return, with guesses that are right in only one of the two, and compare the replies (src/privacy.tests).
- That no mutation gives away a shelf, the desk's words or a code, in stories of the same kind, and that the server doesn't log a code.
- That a traveler is sent the same whether or not their bag has a near miss, in stories of that kind too, and that one changes no status, count or drawing (src/near_misses.tests).
- "At the desk" and its order, the limits on a shelf, and who is mailed about a bag there (src/desk_bags.tests, src/handing_in.tests and src/collection.tests).
- What else disabling does: its mail, the drawings, the desk's "Account disabled", and that other travelers aren't told of it (src/disabling.tests and src/access.tests).
- That a report's mails reach the relay in order, and the latest always does, through drawn outages and crashes (src/news.tests). What the relay then does with them is up to it.
- That a traveler isn't shown anyone else's reports, and that mail says nothing about the other traveler.
- Finding swaps and chains, with and without scores: what's drawn joins up and uses no report twice, and no loop or chain is missed among the reports that are left.
- Marking shared words, reading flight numbers, the limits on reports, and everything on the page.
- Agents and travelers who act at once, screens that are out of date, lost replies, crashes, a desk that has 5,000 bags or a bag with 1,000 near misses (test/full_desk.py), a flight on which 100 travelers have identical bags, and floods of 980 reports that are meant to stall the desk, even once it has disabled their accounts (test/crowded_flight.py).
- That the desk's screens answer within 5 seconds, in under 5 MB, in two floods of 2,800 reports with the longest descriptions, and for a bag with 100 such claims (test/long_descriptions.py).

## Limits
- **A flight is its number and its day.** Two travelers who give different days, or different numbers for one codeshare flight, aren't matched until one of them corrects their report. Only a bag at the desk has near misses.
- **A near miss can't be dismissed.** A screen has five, so an owner whose words fit worse than five others' is only found from their own report's screen. Nothing on the desk's first screen says that a bag has any.
- **One bag is one report.** If a suitcase is reported twice, each report can get an approved owner. The agent is shown the holder's other reports, and can close a duplicate, but isn't shown one that a companion filed.
- **Only a description's first 200 words are counted and marked.** A word is a run of letters or digits, so "red-and-white" is three, and the desk's entries come after the traveler's. The rest is shown whole, but doesn't affect the order of matches or the drawings. So a report's screen is about as large as the text on it. Every ruling is shown, so one with hundreds of long claims ruled out can pass 5 MB, as can 100 claims that are full of control characters.
- **Guessing is limited for each account, and anyone can open more.** A claimant is told at once whether a bag like theirs is being held, and one account can try 120 bags a day. A claim that's stuffed with words can come first, and push a real swap out of the drawing.
- **An account isn't a person.** An agent, or a traveler who has been disabled, can join again at another address. So agents have to be people whom the desk trusts.
- **A code shows that someone can sign in as the owner,** or has been told it by them. An agent who guesses has five chances in a million at each code, and an old code is as likely as any guess to match a later approval's. Codes are saved as they're shown, so keep the data and its backups private.
- **Only the owner confirms.** If they never do, or never collect their bag, the introduction stays open until an agent calls it off, or disables them.
- **Nothing is deleted,** apart from an invitation that hasn't been accepted. Reports, descriptions and contact information are kept for good, even once an account is disabled.

## Accounts that an earlier release changed
- **An agent or an admin who was made a traveler** is still one, and can report bags. Nothing recorded that they had worked the desk, so the desk isn't warned. Disable any that you know of.
- **Someone who was promoted after reporting a bag** keeps that role. They can't read anyone else's reports or decide about them, but can still use People, which has every name and email address. Their role can't be changed, so disable the account, and invite them at another address.
- **An account that was disabled** is treated like any other, from this release's first start. That start calls off each handover to one, and mails both travelers, and the ruling says that it was by "the desk". The holder may already have noted their contact information.

This release opens an earlier one's data, and sends the mail that it left waiting. An earlier release refuses the data once this one has mailed anyone about a bag, and may before that, so take a backup before you upgrade.

## Stet's parts
The page uses the starter's look, data_table, dialog, toasts, relative_time, avatar and icons. It leaves these out:
- diff_view marks what differs between two versions of a text. An agent needs the words that two unrelated texts share.
- combobox and menus would hide the colors and sizes, which are easier to choose when they're all drawn at once.
- panes lets a reader resize two sides, but the two descriptions are short, and stack on a phone.

## Putting it online
Stet's pages are experimental.

For a hosting service, run `stet release --verify --target x86_64-linux-gnu` and then `stet deploy docker`, which adds a Dockerfile and out/backup. Ship everything in out/, and give it these settings. `stet doc DEPLOY BACKUPS` has the rest.
- HOST=0.0.0.0 serves other machines, and PORT is 8080 by default. HOSTS lists the names that people call it by, separated by commas, such as bags.example.com. The server refuses any other, apart from an address or a local name such as localhost.
- STET_BEHIND_PROXY=https says that a proxy in front of it handles TLS. With no proxy, as on a local network, set it to `none`. Passwords and cookies then travel unencrypted.
- DATA is the folder that it saves in, which has to be on a disk that lasts. After the first start, set DATA_THERE=1, so that it won't start empty if that disk is missing. Back it up with `out/backup --from FOLDER --to NEW_FOLDER`, and never with cp.
- ADMIN_EMAIL and ADMIN_PASSWORD add an admin. Use an address that's yours, since its mail can reset the password. If no admin can sign in, a new address adds another.
- SMTP is the mail relay's HOST:PORT, and SMTP_LOGIN is user:password@HOST if it needs a login. MAIL_FROM is the sender's address, and SITE_URL is where a mail's links lead.
