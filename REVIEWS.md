# Reviews

## 2027-01-08, second review, of b9fb657

The code is the same as in the review below, so its bugs and questions still stand. I looked where it didn't, and found three small bugs, all on the page, and one question for the owner. I found no unfair battle, double booking, lost data or panic.

### Bugs

**1. An organizer who confirms a new gap or limit is told that it may not have been saved, when it has.**
- Input: Saga's gap is 10. Ann lists Guard 300, Riders 250, Archers 200, Levy 100 and Warlord 150, and Bo lists Hirdmen 400, Bondi 295, Thralls 160 and Jarl 90. Ann challenges Bo, and he accepts. On Systems, an organizer presses “Edit Saga”, types a gap of 2, and presses Save and then “Change it”.
- Right answer: the form closes with no warning, as it does when there's nothing to confirm. The gap was saved and the game has lapsed for good, so the organizer mustn't be left thinking that it might still be on.
- What it did: it saved the gap, lapsed the game, and showed “This page has changed, and your text may not have been saved. You had typed: “2””. The row did show the new gap. The notice was still there 20 seconds later, and followed them to Games. It came every time, whether they confirmed after 1 second or 12, and for a points limit of 500 too. A confirmed time zone rightly says “Saved.”

**2. A stray space makes the search for an opponent find nobody.**
- Input: Ann has the units above, and “Cy Lee” lists one of 300. They share a free session. On Opponents, she searches for “Cy Lee ”, with a space at the end, as a phone's keyboard adds after a suggested word.
- Right answer: Cy Lee is listed, as he is without the space. The organizers' search of People finds him with the same text.
- What it did: it said “Nobody matches yet. More free sessions or a few small units will widen the field.” So she's told that she has no battle with him, and to change her sessions or units. “ Cy” did the same. And someone who joined as “Ed  Ørsted”, with two spaces, is shown with one, but isn't found by “Ed Ørsted”.

**3. A unit's name can turn the app's words and points backwards too.** This is like bug 2 below, but the player's name is an ordinary one.
- Input: Cy lists Spears 300, then “Bows” followed by the invisible character U+202E at 120, and then Axes 75. Di lists a unit of 300, and opens their battle in Chromium.
- Right answer: “Cy #5 leaves out Bows (120 pts) and Axes (75 pts).”, or else the name is refused. What one attendee types shouldn't change how the rest of another's page reads.
- What it did: it showed “Cy #5 leaves out Bows.(stp 57) sexA dna (stp 021)”. The battle and its totals stayed right.

### For the owner to decide

**Should a message count as read while it's off the screen?** NOTES.md says that a challenge stays new “until you've opened it and been shown that”. With the game in bug 1, Ann writes “I am running an hour late”. On a screen of 390 by 740, Bo opens the challenge that's marked as new. He sees “You accepted. The game is on.” and the units. Her message is about 240 pixels below the bottom edge, nothing above it says that there is one, and the mark is cleared. A second message that came while that page was open was marked as read too, with no scrolling. No mail is sent, so he may never see either.

### What I tried

All of it was on the built server, with the page in Chromium.
- **Accounts:** joining and accepting an invitation on the page, joining while invited, inviting a member again, disabling or withdrawing an invitee, odd addresses, and ADMIN_EMAIL set to an attendee's or a disabled admin's. Two admins who demoted each other at once left one. A new password signed out another device, and Back after signing out showed nothing private.
- **Mail:** through a relay that refused, deferred or hung on some addresses, a good one's code came at once. One that was asked for while the relay was down came after the server was killed and restarted.
- **One network address:** behind a proxy, 590 people joined at once. Their codes took 50 s in all, from a relay that took half a second for each. When they all signed in at once, 59 with a wrong password, every right one worked, and the last answer took 50 s.
- **The page:** two organizers editing one game system, one unit in two tabs, typing while a message is sent, ticks on a slow or dead network, a session that ends or is removed under an open dialog, a zone that's typed but not picked, 22 odd addresses, browsers in six time zones and languages, and the longest names at widths from 320.
- **Size:** with 500 attendees, 7,246 challenges and a script refreshing everyone's queries, a gap that lapsed 5,151 of them took 0.6 s. No refresh took a second, and everyone's challenges were the same after a kill.
- **Restarts:** 12 kills while two players suggested sessions back and forth lost no answered suggestion, and always left just one waiting. A second server that reached the same data through a link refused to start, as did one with DATA_THERE=1 and no data.
- **Not tried:** backups and the Dockerfile, since `stet deploy docker` needs a tool that this copy of Stet lacks. `stet release` passed in a scratch copy, but lacked the tool for `--verify`.

## 2027-01-08, of df5dcbc

Two small bugs, both on the page, and two questions for the owner. I found no unfair battle, double booking, lost data or panic.

### Bugs

**1. Removing a unit can lapse a challenge with no warning.**
- Input: Saga's gap is 10. Ann lists Guard 300, Riders 250, Archers 200, Levy 100 and Warlord 150, and Bo lists Hirdmen 400, Bondi 295, Thralls 160 and Jarl 90. Both are free in Morning. On My units, Bo presses “Remove Hirdmen”. While the question is open, Ann challenges him for Morning. Four seconds later, he presses Remove.
- Right answer: he's told first that the challenge will lapse, as he is if it arrives before the question opens. NOTES.md says “A player is warned before an edit that would lapse anything.”
- What it did: the question still said only “Remove Hirdmen?”, though the dimmed row behind it had changed to “In 1 challenge”. One press removed the unit, and Ann's challenge lapsed for good.

**2. A player's name can turn the app's own words and points backwards on other people's screens.**
- Input: Cy joins with the name “Cy” followed by the invisible characters U+2069 and U+202E, and lists Spears 300 and Bows 120. Di lists Axes 300, and opens their battle in Chromium.
- Right answer: “Cy #4 fields” and “Cy #4 leaves out Bows (120 pts).”, or else the name is refused. What one attendee types shouldn't change how the rest of another's page reads, and NOTES.md puts the number beside the name.
- What it did: it showed “Cysdleif #4” and “Cy.(stp 021) swoB tuo sevael #4”. In the list of challenges, such a name turns “New” into “weN”, and puts that between the name and its number. The number itself and the two totals stayed right.

### For the owner to decide

**1. Should an organizer be able to work out who has challenged whom?** NOTES.md says that they can't learn whose the waiting challenges are, while README.md says that they “might guess”. It can be more than a guess. Asking what a gap or a limit would lapse saves nothing, and 15 to 17 such questions gave a waiting challenge's larger total and the difference between its sides. Among 40 attendees' units, just one pair fitted those in 7 of 10 tries, and at most three in the rest. Each try had one challenge waiting, sent with no limit.

**2. Should a suggestion be refused when the same battle could still be accepted?** This is the open question in NOTES.md, and ordinary steps lead to it. With the units in bug 1, Ann challenges Bo for Morning. Bo then lists an Ox of 55 points, or Ann marks her Warlord. He's still offered Afternoon and Evening, and is only refused once he sends one. The same happens if she sent it with the Warlord marked, and then unmarks it. He's told why and nothing is lost, but he has to go the long way that the ticket meant to end, and gets other units.

### What I tried

All of it was on the built server, with the page in Chromium.
- **Battles:** 1,560 offers with random marks, limits and ties all matched a separate search of every choice of units.
- **Several at once:** 4,000 random actions, 16 at a time, left nobody with two games in a session, and no suggestion with other units. Disabling 30 accounts while they ticked a session left none of them free.
- **Strangers:** a visitor, another attendee and an admin were refused someone else's challenge and messages. An organizer couldn't give a role, disable an admin, or take over an invitation or an account.
- **Restarts:** challenges were the same after one. A suggestion that was pressed while the server was killed was sent once when it came back. With its data file cut short, the server refused to start and said why.
- **The page:** reload and Back with a session chosen, a session that ends or leaves the list, typing a limit on a slow network, counts that change while an organizer is asked, and a zone that reopens a played game.
- **Odd input:** all 598 time zones, a session in the year 9999, numbers such as “1,500” and “1.500”, and names with emoji, markup or right-to-left text.
- **Size:** with 550 attendees of ten units and a gap of 0, listing opponents took 30 to 50 ms on usual points. It took up to 1.7 s where a marked unit left no battle with anyone.
- **The proofs:** in a scratch copy, `stet prove` still passed with eight slips planted. Among them, a new gap was saved unconfirmed, long messages were dropped, messages were shown under the wrong player, someone joined with no number, and a moved session was accepted unseen. The program has none of these faults, and README.md now says where those proofs stop.
