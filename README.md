# I Have Your Suitcase

This is a web app for an airport's luggage desk. It helps travelers who left with the wrong bag to find its owner, and to get their own back.

Travelers report the flight, color, size and an outside detail of a bag that they lost, and of any that they took. The app suggests matches, and draws the swaps and longer chains among them. A desk agent compares the two descriptions and introduces the travelers, and the owner confirms when the bag is back.

A bag that's found or handed in waits at the desk, and its owner collects it with a code. If such a bag differs from a lost one in just one thing, the desk is shown that *near miss*, and can correct its own record and approve the claimant in one step.

## Try it
With Stet and Node 22.15 or later installed, start the server from this folder. It saves its data in data/, and prints each mail instead of sending it.

    ADMIN_EMAIL=admin@example.com ADMIN_PASSWORD=choose-a-password stet run

Open http://127.0.0.1:8080. In this example, Ann has taken Bo's bag. Use `choose-a-password` for everyone, and click "Sign out" after each step.

1. **Ann reports the bag that she took.** Click "Create an account", enter `ann@example.com`, `Ann` and the password, and click "Join". Enter the code that the server prints, and click "Join" again. Click "Report a bag", and enter the flight `BA117`. Clear "My bag is missing", and check "I took a bag that isn't mine". Choose "Black" and "Medium", write `A panda sticker`, and click "Send report".
2. **Bo reports the bag that he lost.** Join in the same way, as `bo@example.com` and `Bo`. Report the same flight, color and size, but leave "My bag is missing" checked, and write `Panda stickers`. His page says "1 possible match".
3. **The desk introduces them.** Sign in as `admin@example.com`, and click "Medium black bag · BA 117". The two descriptions are side by side, with their shared words marked. Click "Introduce them", and then "Yes, introduce them".
4. **Bo gets his bag back.** Sign in as `bo@example.com`. His page says "Ann has your bag", and shows how to reach her. Click "I have my bag back", and then "Yes, it's back". The bag is now listed as "Back home".

The admin can work the desk, and invites other agents under "People". Without those two settings the server still starts, but has nobody at the desk.

To work on the code, read NOTES.md for the rules, and then src/rows.stet, src/rules.stet and src/access.stet. The page is in site/src/. `stet run --watch` serves each edit at http://127.0.0.1:8081.

## What's proved
`stet prove` shows the following of the server, for every call that returns. It takes Stet's store and sign-in on trust, and says nothing of the page, or of rows that another release saved. Here a "bag" is one report, and an "agent" is a desk agent or an admin whose account has never reported a bag.

**Every change that's saved keeps these rules,** and the others in src/rules.stet. They say what can't happen, so it's only tested that the right people can do these things.
- An approved match agrees on flight, color and size, and its claimant isn't the traveler who took the bag. A bag has at most one approved owner, and a lost bag is matched to at most one held bag.
- Only an agent approves a match, removes a ruling or closes a report. No pair is both approved and ruled out.
- Neither bag is corrected while a match stands, and both reports end together. If a traveler holds the bag, only its approved owner can confirm that it's back.
- Only an agent takes a bag in at the desk, and that's never undone. It's then only returned when an agent types its current code, and never once five wrong tries have been counted against that code. Calling off the approval ends the code.
- Nobody files a report in another's name, or rewrites a description. A report keeps its filing time and each bag that it's corrected from, and never changes once it has ended.
- An account with a desk role files no report of its own, and is never made a traveler. An account that has reported a bag is given no desk role.
- No bag is on its way to a traveler who is on the list of disabled accounts.

**The server finds just the right matches.**
- A held bag and a lost one are suggested exactly when they agree and aren't the same traveler's, neither report has ended or has an introduction, the pair hasn't been ruled out, and the claimant isn't listed as disabled.
- A bag at the desk is a near miss exactly when it would be suggested but for its color, its size, its flight number or one day.
- When "Correct ours and approve" goes through, the two were a near miss, the desk's bag now agrees with the claim, and that claimant is approved.
- The desk's screen for a report is sent every ruling about it.

**Secrets only reach those who may read them.**
- Only its author or an agent reads a description, and only an agent reads a shelf or the desk's own words. A saved code is only read for its bag's approved owner.
- A traveler only gets another's name or contact information through an introduction, and not through one for a bag that came to the desk.
- Changing a secret that a traveler may not read doesn't change what today's queries about bags, or about their own account, tell them (src/privacy.stet). A new query can't read a secret until it's listed in src/main.stet.
- No mutation or mail reads a description, a name or another traveler's contact information.

These proofs don't cover how long a reply takes, or the email addresses that sign-in keeps. Only tests would notice a leak from a mutation that draws a code or changes a shelf. The same goes for new code that counts a description's entries, calls a listed query, or compares a secret with a guess inside src/state.stet or src/rows.stet.

The rules about saved data are also checked at every change, which isn't saved if it breaks one. That the list of disabled accounts agrees with sign-in is only checked in that way. A new release won't start if the introductions that it finds are inconsistent.

## What's only tested
`stet test --thorough --scripts` covers the rest.
- It tests the page, including that an agent is asked about a claimant by name before approving them, and is warned if what they read has changed.
- It takes random steps on both the server and a plain model, which have to accept the same ones and show the same reports. The model has no logged bags.
- It plays whole stories twice with different secrets, and checks that a traveler is sent the same in both. That includes whether their bag has a near miss.
- It tests finding swaps and chains, counting shared words, choosing which matches a screen has room for, reading flight numbers, and the limits on reports.
- It tests that codes are random, that every wrong code counts as a try, and that none is logged.
- It tests who is mailed, and that a report's mails reach the relay in order through outages and crashes.
- It tests people who act at once, lost replies, and accounts that an earlier release changed.
- It runs the built server with 5,000 bags at the desk, and with floods of up to 2,800 reports. The screens that it tries have to answer within 5 seconds, in under 5 MB.

## Limits
At the counter:
- **Typing the code can't be undone, so show the owner the bag first.** The right code ends both reports, even if the bag then turns out to be someone else's.
- **A suitcase that's reported twice can get two owners.** So if a traveler has reported a bag, mark it as handed in, and don't log it. The agent is shown a holder's other reports and can close a duplicate, but isn't shown one that a companion filed or the desk logged.
- **Only the owner confirms that a bag is back.** If they never do, or never collect it, the introduction stays open until an agent calls it off or disables them.
- **"Disable" doesn't ask first, and "Enable" doesn't bring an approval back.** An agent has to reconsider that pair, and approve it again.
- **The desk isn't told of a mail that the relay refuses for good.** It isn't tried again, and only the server's log says so.

In matching:
- **A flight is its number and the day that it landed.** Two travelers who give different days, or different numbers for one codeshare flight, aren't matched until one of them corrects their report. Only a bag at the desk has near misses.
- **A near miss can't be dismissed.** A screen has five, so an owner whose words fit worse than five others' is only found from their own report's screen. The desk's first screen doesn't say that a bag has any.
- **A wrong near miss's correction can hide the real owner.** It stays if the approval is called off, so the bag may then differ from its owner's report in two things. An agent has to correct it back.
- **Initials and short numbers count as no words in common, and Chinese seldom has any.** A word is a run of letters or digits, and one such as "BT" or "42" is too short to count. Chinese has no spaces, so a whole phrase is taken for one word.
- **Only a description's first 200 words are counted and marked,** though all of it is shown. So is every ruling, and a screen with hundreds of long claims ruled out can pass 5 MB, as can one with 100 claims that are full of control characters.

In security:
- **Guessing is limited for each account, but anyone can open more.** A claimant is told at once whether a bag like theirs is being held, and one account can try 120 bags a day. A claim that's stuffed with words can come first, and push a real swap out of the drawing.
- **An account isn't a person.** An agent, or a traveler who has been disabled, can join again at another address. So agents have to be people whom the desk trusts.
- **A code only shows that someone can sign in as the owner,** or has been told it by them. An agent who guesses has five chances in a million at each code, and an old code is as likely as any guess to match a later approval's. Codes are saved as they're shown, so keep the data and its backups private.
- **Nothing is deleted,** apart from an invitation that hasn't been accepted. Reports, descriptions and contact information are kept for good, even once an account is disabled.

## Putting it online
Stet's pages are experimental. For a hosting service, run `stet release --verify --target x86_64-linux-gnu` and then `stet deploy docker`, which adds a Dockerfile and out/backup. Ship everything in out/, and give it these settings. `stet doc DEPLOY BACKUPS` has the rest.
- HOST=0.0.0.0 serves other machines, and PORT is 8080 by default. HOSTS lists the names that people call it by, separated by commas, such as bags.example.com. The server refuses any other, apart from an address or a local name such as localhost.
- STET_BEHIND_PROXY=https says that a proxy in front of it handles TLS. With no proxy, as on a local network, set it to `none`. Passwords and cookies then travel unencrypted.
- DATA is the folder that it saves in, which has to be on a disk that lasts. After the first start, set DATA_THERE=1, so that it won't start empty if that disk is missing. Back it up with `out/backup --from FOLDER --to NEW_FOLDER`, and never with cp.
- ADMIN_EMAIL and ADMIN_PASSWORD add an admin. Use an address that's yours, since its mail can reset the password. If no admin can sign in, a new address adds another.
- SMTP is the mail relay's HOST:PORT, and SMTP_LOGIN is user:password@HOST if it needs a login. MAIL_FROM is the sender's address, and SITE_URL is where a mail's links lead.

## Upgrading
Take a backup first, since an earlier release may refuse the data once this one has run. This release opens an earlier one's data, and sends the mail that it left waiting. A desk screen that was left open may have to be reloaded.

Early releases could change accounts in ways that this one doesn't, so look for these.
- **An agent or an admin who was made a traveler** is still one, and can report bags. Nothing recorded that they had worked the desk, so disable any that you know of.
- **Someone who was promoted after reporting a bag** keeps that role, which can't be changed. They can't read or decide about anyone else's reports, but can still use "People", which has every name and email address. Disable the account, and invite them at another address.
- **A disabled traveler may still have been waiting for a bag.** The server calls off each such handover as it starts, in the name of "the desk", and mails both travelers. The holder may already have noted their contact information.

## Stet's parts
The page uses the starter's look, data_table, dialog, toasts, relative_time, avatar and icons. It leaves out diff_view, since an agent needs the words that two unrelated texts share, and not what differs between two versions. It leaves out combobox and menus, since colors and sizes are easier to choose when they're all drawn at once. It leaves out panes, since the two descriptions are short, and stack on a phone.
