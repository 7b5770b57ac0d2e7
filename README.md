# Find a Fair Battle

An opponent finder for a miniature games convention. Attendees list up to ten units and the sessions when they're free. The app shows the largest even battle that they could fight with each opponent, and which units both should field. They can mark units that must play, and ask for a points limit. They send it as a challenge, and can message each other about where to meet. The player who's challenged can accept, decline, or send the same battle back for another session. Organizers enter the game systems, point gaps, points limits and sessions, and see who plays whom. They're asked before a new gap, limit or time zone ends anything. Everyone has a player number, which is shown beside their name.

NOTES.md has the rules.

A new name of any kind needs one character that can be seen. It can't have a control character, a line break, a direction mark, or a formatting character that acts on what follows it. Joiners and the other invisible parts of emoji and scripts are allowed. That rule goes by Unicode's tables, so it doesn't stop a character that some font draws as a blank, two names that look alike, or visible right-to-left letters changing places with the punctuation beside them. Names that were saved before it are shown as they were, until someone changes them.

## Starting it

    ADMIN_EMAIL=you@example.com ADMIN_PASSWORD=a-long-password stet run --watch

Open http://127.0.0.1:8081, sign in, and go to Organize to set the time zone, game systems and sessions. Anyone can then join, with a code that's mailed to them, which `stet run` prints instead. The server also starts with no settings, but has no organizer until you give it those two.

Admins give out roles, and can demote or disable each other. Organizers can invite attendees and disable them.

    stet prove            # proves the claims
    stet test --scripts   # runs the tests, which need Node 22.15 or later, Python 3.9 or later, and Chromium
    stet accept           # records the saved types, after they change

src/ is the server, site/ is the page, and share/ is what both use. Start reading at src/matching.stet, which picks the units, and src/state.stet, which lists the data and its rules.

## What's proved and what's tested

The proofs trust Stet's store and its sign-in, and say nothing of a call that panics. Most of them say what can't happen, so a server that refused or ignored a request, or showed empty lists, could pass. Unless it says otherwise below, it's only tested that a valid request does what was asked, and that lists leave nothing out. The proofs go by accounts and not by names, which two people can share.

**Battles.** Proved of the battle that's offered, and of each one that's saved as a challenge:
- Each side fields at least one whole unit, none twice, all from that player's own list and that game system. The totals are within the system's gap.
- It has every unit that either player has then marked in that game system. Neither side is over the sender's points limit, or the system's.
- No fair battle that has those units and fits those limits gives either side more points, and an offer is only empty if there's no such battle.
- A challenge that's sent from an offer is saved with the opponent and the session that its sender chose, and only if its units and its session's time are still the ones that they saw. It keeps the lower of the two limits. When either player opens it, the server gives them those units and that limit.

The totals in the list of opponents are proved to be the largest too, with the same marks and limits. Who is in that list, and in what order, is only tested. So are which units are picked where several choices make one total, the reason that's given when there's no battle, and that the page sends the limit that was typed. It's also only tested that a challenge shows the right session, and can't be accepted at a time that the player hasn't seen.

**Suggesting another session.** It's proved that:
- A suggestion declines a waiting challenge and sends exactly one new one, or else changes nothing. No other challenge changes, and no message does.
- Each player has the same units in the new one, under the lower of the first one's limit and the game system's current one. It's for the other session that was chosen, and only if that's still as the player saw it.
- Only the player who was challenged can make one. The new challenge is waiting, and nobody gains or loses a game by it.

A suggestion also keeps the rules for battles above. That's checked on every call: it's refused if it leaves out a unit that has since been marked, or is no longer the largest battle. Which sessions are listed, and the reason that's given for a refusal, are only tested.

**Marks.** It's proved that marking or unmarking a unit changes nothing but marks, so it lapses nothing and makes no news, and that editing a unit changes no mark. Showing which units are marked, and which of them a challenge leaves out, is only tested.

**Player numbers.** It's proved that a number never changes, and that no two accounts get the same one. The number that comes with an opponent, a battle or a challenge is proved to be that player's own. A new account gets its number when its name is saved, which is proved too. It's only tested that joining or being invited saves the name, that older accounts get numbers, and that the account page and the organizers' lists show the right numbers.

**Asking first.** If a new gap, points limit or time zone would lapse anything, it's only saved once the organizer has confirmed how many games and other challenges that is.
- For a time zone, it's proved that the request has to carry the true counts, and name every session that would reopen or end, apart from removed ones. That it names no other session is only tested.
- For a gap or a limit, it's proved that the step that saves it has to be given the true counts. That those are the ones from the organizer's request is only tested.

That the page shows the counts and waits for an answer is only tested.

**Editing and removing units.** It's proved that neither lapses more challenges than the count in its request. It's only tested that the page sends the count that it showed, and that a request with a high enough count goes through. A challenge whose session is over isn't counted, though a new time zone that reopens the session would lapse it.

**Names.** It's proved that no change saves a new name for a player, a unit, a game system, a session or the convention unless it passes the rule above. For a new account, that's checked as it's saved. That the rule picks out the right characters is only tested, against Unicode's lists, and so is the reason that's shown.

**Messages.** It's proved that a player's message on a waiting or accepted challenge is allowed if they've written fewer than 50 there, and otherwise refused, whatever the other player has written. It's only tested that an allowed message is saved as it was typed, and shown under the right player's name.

**Saved data.** Proved of every change that the server can make:
- Nobody gets two accepted games in one session, and no two sessions overlap. A session that's over or canceled never changes.
- A waiting or accepted challenge has only units that its players still list unchanged, and totals within its game system's current gap and points limit. Both players are free in its session, which isn't canceled.
- Two players have at most one challenge waiting in a session, and nobody has one waiting where they have a game.
- A challenge is saved only by its sender, and its players, units, session and points limit never change.
- Only the challenged player accepts or declines, only the sender withdraws, and only its players call a game off. None of that happens after its session, and once it's saved as ended it's never waiting or accepted again.
- A challenge lapses only for a cause that's true, down to the player and the unit that are named. If both the gap and a points limit rule it out, the limit isn't blamed. Where the cause is a new time zone, it's only proved that the zone reopened its session. That it spares a challenge in which nothing changed is tested.
- A challenge is saved as expired or played only once its session is over.
- Only a challenge's players add to its messages, each as themselves, and no message is changed or removed.
- Only you change your units, mark or unmark them, or say that you're free, and only organizers change the convention, its game systems or its sessions.

Those go by the convention's clock, so a new time zone can reopen a session that was over. Working out that clock is only tested. So is the wording of a reason, and showing a challenge as expired or played before that's saved. Rows that an earlier release saved aren't covered, though a new release runs `State.invariants` on them before it starts.

**Privacy.** It's proved that:
- Your list of challenges has only your own, and the function that gives organizers their games gives only accepted ones.
- A stranger who asks for a challenge, its messages or the sessions to suggest for it gets the same refusal as if it didn't exist.
- Only one function can show a message, and it refuses anyone but that challenge's two players.

That no other reply gives away a waiting challenge, a message or an email address is only tested. Others can tell that you've taken a game, since you're no longer offered in its session. Organizers can ask how many waiting challenges a gap, points limit or time zone would lapse, without saving it. By trying several, they can learn how many are waiting in a game system and how large each is. They're given no names, but everyone's units are on show, so they can often work out who the two players are.

**Checked on every save, but not proved:** nobody lists more than ten units, one player sends another at most 20 challenges for a session, and only an organizer names someone else.

**Only tested:** accounts and roles, marking challenges as new and showing a notice of a message first, searching, the other rules in NOTES.md, and everything on the page. The tests play random conventions against a plain model, and include stale screens, lost replies, players who act at once, crashes, and on the built server, a convention of 300 and data that was saved before there were player numbers, or marks and limits, or the rule for names.

## Stet's page parts

The page uses Stet's look, data tables, dialogs, menus, toasts, tooltips, combobox, avatars and icons. It leaves out tabs, since each of the organizers' pages has its own address and so takes a link, and MultiSelect, since each free session is ticked beside its games on the schedule. Nothing is put in order by hand, so it has no use for sortable.

## Putting it online
Stet's pages are experimental.

For a hosting service, run `stet release --verify --target x86_64-linux-gnu` and then `stet deploy docker`, which adds a Dockerfile and out/backup. Ship everything in out/, and give it these settings. `stet doc DEPLOY BACKUPS` has the rest.
- HOST=0.0.0.0 serves other machines, and PORT is 8080 by default. HOSTS lists the names that people call it by, separated by commas, such as notes.example.com or a router's nas.lan or nas.fritz.box. The server refuses any other, apart from an address or a local name such as localhost.
- STET_BEHIND_PROXY=https says that a proxy in front of it handles TLS. With no proxy, as on a local network, set it to `none`. Passwords and cookies then travel unencrypted.
- DATA is the folder that it saves in, which has to be on a disk that lasts. After the first start, set DATA_THERE=1, so that it won't start empty if that disk is missing. Back it up with `out/backup --from FOLDER --to NEW_FOLDER`, and never with cp.
- ADMIN_EMAIL and ADMIN_PASSWORD add an admin. Use an address that's yours, since its mail can reset the password. If no admin can sign in, a new address adds another.
- SMTP is the mail relay's HOST:PORT, and SMTP_LOGIN is user:password@HOST if it needs a login. MAIL_FROM is the sender's address, and SITE_URL is where a mail's links lead.

A release from before player numbers, or from before marks and points limits, won't start on data that has them. Take a backup before you upgrade from one.
