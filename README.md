# I Have Your Suitcase

A luggage desk's matcher, for travelers who left the airport with the wrong bag. They report the flight, color, size and an outside detail of the bag that they lost, and of any that they took. The app suggests matches, and draws the swaps, three-way mix-ups and longer chains among them. A desk agent compares the two descriptions and introduces the travelers, and the owner confirms when the bag is back. A bag that's found or handed in waits at the desk, and its owner collects it with a code. If it differs from a lost bag in just one thing, the desk is shown that near miss, and can correct its own record and approve the claimant in one click.

    ADMIN_EMAIL=you@example.com ADMIN_PASSWORD=choose-a-password stet run --watch

Open http://127.0.0.1:8081, which needs Node 22.15 or later. The admin can work the desk, and invites other agents under People. Admins can disable each other, or make each other agents. Travelers create their own accounts, with a code that's mailed to them, and on your own machine that mail is printed instead. To see a match, report a bag as lost from one account and as taken from another. The server also starts with no settings, but then has nobody at the desk.

NOTES.md has the rules, and an open question. Start reading the code at src/rows.stet, src/rules.stet and src/access.stet. The page is in site/src/.

## What's proved
`stet prove` shows these of every call that returns. It takes Stet's store and sign-in on trust, including who the caller is.

**Of every change that the server can save** (src/rules.stet):
- An approved match agrees on flight, color and size, and its claimant isn't the traveler who took the bag. Neither report's bag changes while it stands. Only a bag that's already at the desk can be corrected in the very change that approves it.
- A bag has at most one approved owner, and a lost bag is matched to at most one held bag.
- Only an agent approves a match or closes a report, and not if their account has ever reported a bag. No pair is both approved and ruled out.
- An introduction is made only between two reports that are under way, and they end together.
- No bag is on its way to a traveler who is listed as disabled. Only People disables or enables an account, and it updates that list in the same change. Listing those that an earlier release disabled is only tested.
- Only the approved owner marks a bag that a traveler has as back. A report that has ended never changes, and nor does its description.
- Only its traveler changes their contact information, or files a report in their name. Until a bag is at the desk, only they correct or withdraw its report, or add to its description. Nobody rewrites a description.
- An account files no report in its own name while it's an agent's or an admin's. Nobody is ever made a traveler again, and an account that has reported a bag is given no desk role (src/main.stet and src/people.stet).
- A report keeps each bag that it's corrected from. That the agent is shown those is only tested.
- A report's filing time is when it was filed, and never changes. An ending, an introduction or a ruling has the time that it was saved. That the desk's queue goes by those is only tested.
- Only an agent asks for more detail, and that's only cleared by adding to the description, or by handing the bag in.
- Only an agent who has never reported a bag logs one or marks one as handed in. That's saved with their name, the time and a shelf, and is never undone. From then on only such an agent corrects it, adds to it or changes its shelf, and nobody withdraws it.
- A bag at the desk is returned only by such an agent, who has typed its current code before five wrong ones, and each wrong one is counted (src/collection.stet too). Reading the typed text as six digits is only tested.
- A bag has a code just if it came to the desk and has an approved owner, so the code dies with its approval. Only that owner replaces it, and the new one differs. That codes are random is only tested.

These say nothing of rows that another release saved, and they would hold on a server that refused everything.

**Of the code that finds matches** (src/matching.stet):
- Two reports are suggested just when one is lost and one is held, they aren't the same traveler's, they agree on flight, color and size, neither has ended or has an introduction, the claimant isn't listed as disabled, and they haven't been ruled out. None is missed. Which of them a crowded screen has room for is only tested.

**Of near misses** (src/near_misses.stet, src/decisions.stet and the claims in src/main.stet):
- Two reports are a near miss just when they'd be suggested but for their bags, the held one is at the desk, and they differ only in color, in size, in flight number, or by one day. None is missed, and the part that's named is the one that differs. Which five a screen shows, its count of the rest and its wording are only tested.
- When "Correct ours and approve" goes through, the two were a near miss with the bags that the agent saw, the desk's bag is now the claimant's, that claimant is approved, and their report is as it was. That a refusal saves nothing is the store's doing. That it's refused just where a correction would be, or after a description has changed, is only tested.
- Only the desk's screen for a report and that button use the code that finds near misses, and both refuse a traveler before they do. That nothing else that a traveler is sent depends on one is only tested.

**Of the functions through which any export has to read a saved description, contact, name, shelf or code** (src/access.stet):
- A description is read only for its author or an agent, and never for anyone else who has ever reported a bag.
- A saved contact is read only for its traveler, or for one who has been introduced to them over a bag that isn't at the desk, and whose report hasn't ended.
- A name is read only for its owner, for an agent, or for a traveler who has been introduced to them over a bag that hasn't come to the desk, and whose introduction hasn't been called off.
- A shelf, or what an agent wrote, is read only for an agent who has never reported a bag.
- A saved code is read only for its bag's approved owner, and only by the queries for their own reports. So no desk screen or mail reads one, and a guess is only tested where it counts as a try.

**Of what a traveler is sent** (src/privacy.stet, and the claims in src/main.stet):
- No query's reply or refusal to a traveler changes if another's description or the desk's is reworded or added to, if a shelf or another's code changes, or if someone they haven't been introduced to gets another name or contact. An introduction for a bag that came to the desk doesn't count as one. That includes their drawings, and the desk's screens, apart from People, if an earlier release made them an agent after they'd reported a bag. It covers today's queries about bags and their own account, and a new one can't read such a secret until it's listed in src/main.stet.
- No mutation or mail reads a description, a name, or another traveler's contact, or gets hold of one to compare it with a guess. So filing a report or adding to one can't show whether the words are another's.
- In a traveler's drawing, the line for a bag that came to the desk has no name (src/mix_ups.stet). Someone whom they've met over another bag is still named for that one, and in the ring.

These don't cover how long a reply takes, or the email addresses that sign-in keeps. A mutation or a new query could also still count a description's entries, or call a query that's listed, and a function that's added to src/state.stet or src/rows.stet could compare a secret with a guess. The four mutations that draw a code have it in hand before it's saved, and the one that changes a shelf reads it. Only tests would notice a leak there.

## What's checked as it runs
- Each rule in src/rules.stet is also tested at every change, which isn't saved if it breaks one.
- One of those is only checked, and not proved: a change to the list of disabled accounts has to agree with sign-in.
- A new release doesn't start unless the introductions that it finds agree on their bags, give nobody two bags for one, send none to a traveler who is listed as disabled, have reports that ended together or not at all, and have a code just if their bag came to the desk.

## What's only tested
`stet test --thorough --scripts` covers the rest, which includes:
- That the right people *can* do and see those things. Drawn steps are taken on both the server and a plain model, which have to accept the same ones and show each traveler the same reports (src/model.tests). The model's bags are handed in, and have near misses, but none is logged.
- That no mutation gives away a description, a name or an email address in some other way. Those tests play a story twice with different secrets, through a request for more, a ruling, an introduction, a calling off, a rejection and a return, with guesses that are right in only one of the two, and compare the replies (src/privacy.tests).
- That no mutation gives away a shelf, the desk's words or a code, in stories of the same kind, and that the server doesn't log a code.
- That a traveler is sent the same whether or not their bag has a near miss, in stories of that kind too, and that one changes no status, count or drawing (src/near_misses.tests).
- "At the desk" and its order, the limits on a shelf, and who is mailed about a bag there (src/desk_bags.tests, src/handing_in.tests and src/collection.tests).
- What else disabling does: its mail, the drawings, the desk's "Account disabled", and that other travelers aren't told of it (src/disabling.tests and src/access.tests).
- That a traveler isn't shown anyone else's reports, and that mail says nothing about the other traveler.
- Finding swaps and chains, with and without scores: what's drawn joins up and uses no report twice, and no loop or chain is missed among the reports that are left.
- Marking shared words, reading flight numbers, the limits on reports, and everything on the page.
- Agents and travelers who act at once, screens that are out of date, lost replies, crashes, a desk that has 5,000 bags or a bag with 1,000 near misses (test/full_desk.py), a flight on which 100 travelers have identical bags, and floods of 980 reports that are meant to stall the desk, even once it has disabled their accounts (test/crowded_flight.py).

## Limits
- **A flight is its number and its day.** Two travelers who give different days, or different numbers for one codeshare flight, aren't matched until one of them corrects their report. Only a bag at the desk has near misses.
- **A near miss can't be dismissed.** A screen has five, so an owner whose words fit worse than five others' is only found from their own report's screen. Nothing on the desk's first screen says that a bag has any.
- **One bag is one report.** If a suitcase is reported twice, each report can get an approved owner. The agent is shown the holder's other reports, and can close a duplicate, but isn't shown one that a companion filed.
- **Guessing is limited for each account, and anyone can open more.** A claimant is told at once whether a bag like theirs is being held, and one account can try 120 bags a day. A claim that's stuffed with words can come first, and push a real swap out of the drawing.
- **An account isn't a person.** An agent, or a traveler who has been disabled, can join again at another address. So agents have to be people whom the desk trusts.
- **A code shows that someone can sign in as the owner,** or has been told it by them. An agent who guesses has five chances in a million at each code, and an old code is as likely as any guess to match a later approval's. Codes are saved as they're shown, so keep the data and its backups private.
- **Only the owner confirms.** If they never do, or never collect their bag, the introduction stays open until an agent calls it off, or disables them.
- **Nothing is deleted,** apart from an invitation that hasn't been accepted. Reports, descriptions and contact information are kept for good, even once an account is disabled.

## Accounts that an earlier release changed
- **An agent or an admin who was made a traveler** is still one, and can report bags. Nothing recorded that they had worked the desk, so the desk isn't warned. Disable any that you know of.
- **Someone who was promoted after reporting a bag** keeps that role. They can't read anyone else's reports or decide about them, but can still use People, which has every name and email address. Their role can't be changed, so disable the account, and invite them at another address.
- **An account that was disabled** is treated like any other, from this release's first start. That start calls off each handover to one, and mails both travelers, and the ruling says that it was by "the desk". The holder may already have noted their contact information.

This release opens an earlier one's data. A release from before the desk kept bags refuses the data once one has come there, and so does one from before disabled accounts were listed once one is, so take a backup before you upgrade.

## Stet's parts
The page uses the starter's look, data_table, dialog, toasts, relative_time, avatar and icons. It leaves these out:
- diff_view marks what differs between two versions of a text. An agent needs the words that two unrelated texts share.
- combobox and menus would hide the colors and sizes, which are easier to choose when they're all drawn at once.
- panes lets a reader resize two sides, but the two descriptions are short, and stack on a phone.

## Putting it online
Stet's pages are experimental.

For a hosting service, run `stet release --verify --target x86_64-linux-gnu` and then `stet deploy docker`, which adds a Dockerfile and out/backup. Ship everything in out/, and give it these settings. `stet doc DEPLOY BACKUPS` has the rest.
- HOST=0.0.0.0 serves other machines, and PORT is 8080 by default. HOSTS lists the names that people call it by, separated by commas, such as bags.example.com. The server refuses any other, apart from an address or a local name such as localhost.
- STET_BEHIND_PROXY=https says that a proxy in front of it handles TLS. With no proxy, as on a local network, set it to `none`. Passwords and cookies then travel unencrypted.
- DATA is the folder that it saves in, which has to be on a disk that lasts. After the first start, set DATA_THERE=1, so that it won't start empty if that disk is missing. Back it up with `out/backup --from FOLDER --to NEW_FOLDER`, and never with cp.
- ADMIN_EMAIL and ADMIN_PASSWORD add an admin. Use an address that's yours, since its mail can reset the password. If no admin can sign in, a new address adds another.
- SMTP is the mail relay's HOST:PORT, and SMTP_LOGIN is user:password@HOST if it needs a login. MAIL_FROM is the sender's address, and SITE_URL is where a mail's links lead.
