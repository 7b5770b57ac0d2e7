# Find a Fair Battle

An opponent finder for a miniature games convention. Attendees list up to ten units and the sessions when they're free. The app shows the largest even battle that they could fight with each opponent, and which units both should field. They send it as a challenge, and can message each other about where to meet. Organizers enter the game systems, point gaps and sessions, and see who plays whom.

NOTES.md has the rules, and the questions that the brief left open.

## Starting it

    ADMIN_EMAIL=you@example.com ADMIN_PASSWORD=a-long-password stet run --watch

Open http://127.0.0.1:8081, sign in, and go to Organize to set the time zone, game systems and sessions. Anyone can then join, with a code that's mailed to them, which `stet run` prints instead. The server also starts with no settings, but has no organizer until you give it those two.

Admins give out roles, and can demote or disable each other. Organizers can invite attendees and disable them.

    stet prove            # proves the claims
    stet test --scripts   # runs the tests, which need Node 22.15 or later, Python 3.9 or later, and Chromium
    stet accept           # records the saved types, after they change

src/ is the server, site/ is the page, and share/ is what both use. Start reading at src/matching.stet, which picks the units, and src/state.stet, which lists the data and its rules.

## What's proved and what's tested

Proved of the function that picks a battle, for any two collections:
- Each side fields at least one whole unit of its own, none twice, and the totals are within the gap.
- If there's any fair battle, it finds one, and no fair battle gives either side more points. That it's given the right two collections, and that its answer is what's shown and sent, is only tested.

Proved of every change that the server can make, trusting Stet's store:
- Nobody gets two accepted games in one session.
- A waiting or accepted challenge has only units that its players still list unchanged, and its totals are within its game system's current gap. That a challenge doesn't lapse without cause is only tested.
- A challenge is saved only in its sender's name, and its players, units and session never change.
- Only the challenged player accepts or declines, only the sender withdraws, and only its players call a game off. Once it's saved as ended, it stays so.
- Only you change your units or mark yourself free, only a challenge's players add to its messages, and only organizers change the convention, its game systems or its sessions.

It's also proved that the one function that can open a challenge's messages refuses anyone but its two players. That it's told who is really asking is only tested.

Checked on every save, but not proved: nobody lists more than ten units, a battle's units are all from its game system, and sessions don't overlap.

Only tested: that valid requests succeed, who is listed as an opponent, when a session is over, who can see challenges and email addresses, accounts and roles, and everything on the page. The tests include stale screens, lost replies, players who act at once, crashes, and a convention of 300 on the built server.

## Stet's page parts

The page uses Stet's look, data tables, dialogs, menus, toasts, tooltips, combobox, avatars and icons. It leaves out tabs, since each of the organizers' pages has its own address and so takes a link, and MultiSelect, since each free session is ticked beside its games on the schedule. Nothing is put in order by hand, so it has no use for sortable.

## Putting it online
Stet's pages are experimental.

For a hosting service, run `stet release --verify --target x86_64-linux-gnu` and then `stet deploy docker`, which adds a Dockerfile and out/backup. Ship everything in out/, and give it these settings. `stet doc DEPLOY BACKUPS` has the rest.
- HOST=0.0.0.0 serves other machines, and PORT is 8080 by default. HOSTS lists the names that people call it by, separated by commas, such as notes.example.com or a router's nas.lan or nas.fritz.box. The server refuses any other, apart from an address or a local name such as localhost.
- STET_BEHIND_PROXY=https says that a proxy in front of it handles TLS. With no proxy, as on a local network, set it to `none`. Passwords and cookies then travel unencrypted.
- DATA is the folder that it saves in, which has to be on a disk that lasts. After the first start, set DATA_THERE=1, so that it won't start empty if that disk is missing. Back it up with `out/backup --from FOLDER --to NEW_FOLDER`, and never with cp.
- ADMIN_EMAIL and ADMIN_PASSWORD add an admin. Use an address that's yours, since its mail can reset the password. If no admin can sign in, a new address adds another.
- SMTP is the mail relay's HOST:PORT, and SMTP_LOGIN is user:password@HOST if it needs a login. MAIL_FROM is the sender's address, and SITE_URL is where a mail's links lead.
