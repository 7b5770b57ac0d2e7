# Find a Fair Battle

This is a web app that finds opponents at a miniature games convention. Attendees list up to ten units, each worth some points, and the sessions when they're free. For each possible opponent, the app picks the units that make the largest even battle. One player sends that battle as a challenge, and once the other accepts, they have a game.

Players can also mark units that must play, ask for a points limit, suggest another session, and message each other about where to meet. Two people can share a name, so everyone has a player number beside theirs. Organizers enter the sessions and the game systems, and see who plays whom. Each game system has a *gap*, which is how many points apart the two sides may be.

## Running it

Start the server from this folder. The two settings make your own account, which can organize the convention.

    ADMIN_EMAIL=you@example.com ADMIN_PASSWORD=a-long-password stet run --watch

When it prints “Open http://127.0.0.1:8081”, open that address. These steps then lead from an empty convention to a game between Ann and Bo.

1. Sign in as you@example.com with the password a-long-password, and go to **Organize**.
2. Under **Systems**, press **Add a game system**, and save one named Saga with an allowed point gap of 10.
3. Under **Sessions**, press **Add a session**, and save one named Morning for a day next week, from 10:00 to 12:00. Then press **Sign out**.
4. Press **Create an account**, and join as Ann, with ann@example.com and the password a-long-password. The page asks for a code that it has mailed to her. Here the server prints that mail instead, so copy the code from your terminal.
5. Under **My units**, press **Add a unit** for each of Ann's units in the table below. Under **Schedule**, tick Morning. Then sign out.
6. Do the same for Bo, with bo@example.com and his own units, but stay signed in.
7. Go to **Opponents**, and choose Ann. The page shows the battle below. Press **Send challenge**, and sign out.
8. Sign in as Ann, go to **Challenges**, open Bo's challenge, and press **Accept**. The page says “You accepted. The game is on.”

| Player | Lists these units, with their points | Fields these in the battle |
|-|-|-|
| Ann | Guard 300, Riders 250, Archers 200, Levy 100, Warlord 150 | Guard, Riders, Archers and Levy, for 850 points |
| Bo | Hirdmen 400, Bondi 295, Thralls 160, Jarl 90 | Hirdmen, Bondi and Thralls, for 855 points |

Their whole armies come to 1,000 and 945 points, which is too far apart, so Ann's Warlord and Bo's Jarl sit this one out.

For a real convention, first set its time zone under **Organize**. Anyone can join, and organizers can also invite attendees or disable them. Your account is an admin's, and admins give out roles and can demote or disable each other. The server also starts with no settings, but it has no organizer until you give it those two.

## What's proved and what's tested

A *proved* rule holds for every request, and a *tested* one has held in the cases that were tried. The proofs are about the server, so everything on the page is only tested. They trust Stet's store and its sign-in, go by accounts and not by names, and say nothing of a call that panics. Most of them say what can't happen, so a server that refused or ignored a request, or showed empty lists, could pass. Unless it says otherwise below, it's only tested that a valid request does what was asked, and that lists leave nothing out.

This is what's proved, in the order that a game comes about. A challenge *lapses* when something changes so that it can't go ahead.

1. Only organizers change the convention, its game systems or its sessions. No two sessions overlap, and one that's over or canceled never changes.
2. Only you change or mark your units, or say that you're free. Marking changes nothing but marks, and an edit changes no mark. A new name is only saved if it passes the rule for names below. An account gets its player number when its name is saved, and that number never changes or goes to anyone else. It's the one that comes with them as an opponent, in a battle or in a challenge.
3. In a battle that's offered or sent, each side fields at least one whole unit, none twice, all from that player's own list and that game system. It has every unit that either has then marked in that system. The totals are within the gap, and neither is over the sender's points limit or the system's. No other such battle gives either side more points, and an offer is only empty if there's none. The list of opponents has those same largest totals.
4. Only its sender saves a challenge. One that's sent from an offer has the opponent and session that they chose, and the lower of the two limits. It's only saved if its units and its session's time are still the ones that they saw. Its players, units, session and limit never change, and both players are given those units and that limit.
5. Only the challenged player accepts, declines or suggests another session, only the sender withdraws, and only its players call a game off. None of that happens after its session. A suggestion declines the challenge and sends exactly one new one, or else changes nothing. The new one is waiting, with the same units, the lower of the first one's limit and the system's, and the chosen session as the player saw it. No game, message or other challenge changes.
6. Nobody gets two accepted games in one session, or has a challenge waiting where they have a game. Two players have at most one waiting between them in a session. A waiting or accepted challenge has only units that its players still list unchanged, and fits its system's current gap and limit. Both players are free in its session, which isn't canceled.
7. Only a challenge's players add to its messages, each as themselves, and no message is changed or removed. Until the challenge ends, a player's message is allowed if they've written fewer than 50 there, and is otherwise refused.
8. A challenge is saved as expired or played only once its session is over, and one that's saved as ended is never waiting or accepted again. It lapses only for a cause that's true, down to the player and the unit that are named, and a limit isn't blamed if the gap rules it out too.
9. Editing or removing a unit lapses no more challenges than the count in its request. A new gap, limit or time zone is only saved with the true counts of the games and other challenges that it lapses. A new zone also has to name every session that it reopens or ends, apart from removed ones.
10. Your list of challenges has only your own, and the function that gives organizers their games gives only accepted ones. A stranger who asks for a challenge, its messages or the sessions to suggest for it is refused as if it didn't exist. Only one function can show a message, and it refuses anyone but that challenge's two players.

Those proofs have limits. They go by the convention's clock, so a new time zone can reopen a session that was over. Editing or removing a unit doesn't count a challenge whose session is over, though reopening that session would lapse it. Where a zone is the cause of a lapse, it's only proved that the zone reopened the session. Rows that an earlier release saved aren't covered, though a new release runs `State.invariants` on them before it starts.

Privacy has limits too. Others can tell that you've taken a game, since you're no longer offered in its session. Organizers can ask what a gap, limit or time zone would lapse without saving it, and by trying several they can learn how many challenges are waiting in a game system and how large each is. They're given no names, but everyone's units are on show, so they can often work out who the players are.

A few rules are checked on every call, and aren't proved in advance. Nobody lists more than ten units, one player sends another at most 20 challenges for a session, and only an organizer names someone else. A new account's name is checked as it's saved. A suggestion is refused if it leaves out a unit that has since been marked, or is no longer the largest battle.

Everything else is only tested. That includes accounts and roles, searching, marking challenges as new, the other rules in NOTES.md, and these steps on either side of the proofs:

- **What goes in.** It's only tested that the page sends the limit that was typed and the counts that it showed, and waits for an answer to its questions. The same goes for working out the convention's clock, and for passing a request's counts to the step that saves a gap or a limit.
- **What's decided.** Only tests check who is listed as an opponent and in what order, which units play where several choices make one total, which sessions can be suggested, and which characters the rule for names picks out. It's also only tested that nobody accepts a time that they haven't seen, and that a unit's change goes through with a high enough count. The same goes for a new zone's naming no other session, and its sparing a challenge in which nothing changed.
- **What's saved.** It's only tested that joining or being invited saves the name, that older accounts get numbers, and that a message is saved as it was typed.
- **What's shown.** Only tests check the reason for a refusal or for having no battle, the wording of a lapse, a challenge's session, and its showing as expired or played before that's saved. They also check which units are marked or left out, a message's writer and its notice, and the numbers on the account page and in the organizers' lists. It's only tested that no other reply gives away a waiting challenge, a message or an email address.

The tests play random conventions against a plain model, and include stale screens, lost replies, players who act at once and crashes. On the built server, they run a convention of 300, and open data that was saved before there were player numbers, marks and limits, or the rule for names.

## The rule for names

A new name of any kind needs one character that can be seen. It can't have a control character, a line break, a direction mark, or a formatting character that acts on what follows it. Joiners and the other invisible parts of emoji and scripts are allowed.

That rule goes by Unicode's tables, so it doesn't stop a character that some font draws as a blank, two names that look alike, or visible right-to-left letters changing places with the punctuation beside them. Names that were saved before it are shown as they were, until someone changes them.

## Working on it

The server is in src/, the page is in site/, and share/ has what both use. Start reading at src/matching.stet, which picks the units, and src/state.stet, which lists the data and its rules. NOTES.md gives the program's rules in words.

    stet prove            # proves the claims
    stet test --scripts   # runs the tests, which need Node 22.15 or later, Python 3.9 or later, and Chromium
    stet accept           # records the saved types, after they change

## Stet's page parts

The page uses Stet's look, data tables, dialogs, menus, toasts, tooltips, combobox, avatars and icons. It leaves out tabs, since each of the organizers' pages has its own address and so takes a link, and MultiSelect, since each free session is ticked beside its games on the schedule. Nothing is put in order by hand, so it has no use for sortable.

## Putting it online
Stet's pages are experimental.

For a hosting service, run `stet release --verify --target x86_64-linux-gnu` and then `stet deploy docker`, which adds a Dockerfile and out/backup. Ship everything in out/, and give it these settings. `stet doc DEPLOY BACKUPS` has the rest.
- HOST=0.0.0.0 serves other machines, and PORT is 8080 by default. HOSTS lists the names that people call it by, separated by commas, such as notes.example.com or a router's nas.lan or nas.fritz.box. The server refuses any other, apart from an address or a local name such as localhost.
- STET_BEHIND_PROXY=https says that a proxy in front of it handles TLS. With no proxy, as on a local network, set it to `none`. Passwords and cookies then travel unencrypted.
- DATA is the folder that it saves in, which has to be on a disk that lasts. After the first start, set DATA_THERE=1, so that it won't start empty if that disk is missing. Back it up with `out/backup --from FOLDER --to NEW_FOLDER`, and never with cp.
- ADMIN_EMAIL and ADMIN_PASSWORD add an admin. Use an address that's yours, since its mail can reset the password. If no admin can sign in, a new address adds another.
- SMTP is the mail relay's HOST:PORT, and SMTP_LOGIN is user:password@HOST if it needs a login. MAIL_FROM is the sender's address, and SITE_URL is where a mail's links lead.

A release from before player numbers, or from before marks and points limits, won't start on data that has them. Take a backup before you upgrade from one.
