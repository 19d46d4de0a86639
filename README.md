# I Have Your Suitcase

A luggage desk's matcher, for travelers who left the airport with the wrong bag. They report the flight, color, size and an outside detail of the bag that they lost, and of any that they took. The app suggests matches, and draws the swaps, three-way mix-ups and longer chains among them. A desk agent compares the two descriptions and introduces the travelers, and the owner confirms when the bag is back.

    ADMIN_EMAIL=you@example.com ADMIN_PASSWORD=choose-a-password stet run --watch

Open http://127.0.0.1:8081, which needs Node 22.15 or later. The admin can work the desk, and invites other agents under People. Admins can demote or disable each other. Travelers create their own accounts, with a code that's mailed to them, and on your own machine that mail is printed instead. To see a match, report a bag as lost from one account and as taken from another. The server also starts with no settings, but then has nobody at the desk.

NOTES.md has the rules, and the open questions. Start reading the code at src/rows.stet, src/rules.stet and src/access.stet. The page is in site/src/.

## What's proved
`stet prove` shows these, and takes Stet's store and sign-in on trust.

**Of every change that the server can save** (src/rules.stet):
- An approved match agrees on flight, color and size, and is between two travelers. Neither report's bag changes while it stands.
- A bag has at most one approved owner, and a lost bag is matched to at most one held bag.
- Only an agent approves a match, and not if they have a report for that day, or if the pair is ruled out.
- Only the approved owner marks a bag as back. A report that has ended never changes.
- Only its traveler files, corrects or withdraws a report, adds to its description, or changes their contact information. Nobody rewrites a description.

**Of the code that finds matches** (src/matching.stet):
- Two reports are suggested just when one is lost and one is held, they're different travelers', they agree on flight, color and size, neither has ended or has an introduction, and they haven't been ruled out. None is missed.

**Of the only three functions that can read a saved description or contact** (src/access.stet):
- A description is read only for its author or an agent, and never for anyone else who has a report for that day.
- A saved contact is read only for its traveler, or for one who has been introduced to them and whose report hasn't ended.

## What's only tested
`stet test --thorough --scripts` covers the rest, which includes:
- That the right people *can* do and see those things, and everything on the page.
- That no reply to a traveler gives away a description or a phone number in some other way. Those tests play a scene twice with different secrets, and compare the replies.
- That a traveler's name is hidden from other travelers until an introduction, and that mail says nothing about the other traveler.
- Finding swaps and chains, marking shared words, and reading flight numbers.
- Agents and owners who act at once, screens that are out of date, lost replies, crashes, and a flight on which 100 travelers have identical bags.

## Stet's parts
The page uses the starter's look, data_table, dialog, toasts, relative_time, avatar and icons. It leaves these out:
- diff_view marks what differs between two versions of a text. An agent needs the words that two unrelated texts share.
- combobox and menus would hide the colors and sizes, which are easier to choose when they're all drawn at once.
- panes lets a reader resize two sides, but the two descriptions are short, and stack on a phone.

## Putting it online
Stet's pages are experimental.

For a hosting service, run `stet release --verify --target x86_64-linux-gnu` and then `stet deploy docker`, which adds a Dockerfile and out/backup. Ship everything in out/, and give it these settings. `stet doc DEPLOY BACKUPS` has the rest.
- HOST=0.0.0.0 serves other machines, and PORT is 8080 by default. HOSTS lists the names that people call it by, separated by commas, such as bags.example.com. The server refuses any other, apart from an address or a local name such as localhost.
- STET_BEHIND_PROXY=https says that a proxy in front of it handles TLS. With no proxy, as on a local network, set it to `none`. Passwords and cookies then travel unencrypted.
- DATA is the folder that it saves in, which has to be on a disk that lasts. After the first start, set DATA_THERE=1, so that it won't start empty if that disk is missing. Back it up with `out/backup --from FOLDER --to NEW_FOLDER`, and never with cp.
- ADMIN_EMAIL and ADMIN_PASSWORD add an admin. Use an address that's yours, since its mail can reset the password. If no admin can sign in, a new address adds another.
- SMTP is the mail relay's HOST:PORT, and SMTP_LOGIN is user:password@HOST if it needs a login. MAIL_FROM is the sender's address, and SITE_URL is where a mail's links lead.
