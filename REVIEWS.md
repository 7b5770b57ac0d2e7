# Reviews

## 2027-01-08, of df5dcbc

Two small bugs, both on the page, and two questions for the owner. I found no unfair battle, double booking, lost data or panic.

### Bugs

**1. Removing a unit can lapse a challenge with no warning.**
- Input: Saga's gap is 10. Ann lists Guard 300, Riders 250, Archers 200, Levy 100 and Warlord 150, and Bo lists Hirdmen 400, Bondi 295, Thralls 160 and Jarl 90. Both are free in Morning. On My units, Bo presses “Remove Hirdmen”. While the question is open, Ann challenges him for Morning. Four seconds later, he presses Remove.
- Right answer: he's told first that the challenge will lapse, as he is if it arrives before the question opens. NOTES.md says “A player is warned before an edit that would lapse anything.”
- What it did: the question still said only “Remove Hirdmen?”, though the dimmed row behind it had changed to “In 1 challenge”. One press removed the unit, and Ann's challenge lapsed for good.

**2. A player's name can turn the app's own words and points backwards on other people's screens.**
- Input: Cy joins with the name “Cy” followed by the invisible characters U+2069 and U+202E, and lists Spears 300 and Bows 120. Di lists Axes 300, and opens their battle in Chromium.
- Right answer: “Cy #4 fields” and “Cy #4 leaves out Bows (120 pts).”, or else the name is refused. What one attendee types shouldn't change how the rest of another's page reads, and NOTES.md puts the number beside the name.
- What it did: it showed “Cysdleif #4” and “Cy.(stp 021) swoB tuo sevael #4”. In the list of challenges, such a name turns “New” into “weN”, and puts that between the name and its number. The number itself and the two totals stayed right.

### For the owner to decide

**1. Should an organizer be able to work out who has challenged whom?** NOTES.md says that they can't learn whose the waiting challenges are, while README.md says that they “might guess”. It can be more than a guess. Asking what a gap or a limit would lapse saves nothing, and 15 to 17 such questions gave a waiting challenge's larger total and the difference between its sides. Among 40 attendees' units, just one pair fitted those in 7 of 10 tries, and at most three in the rest. Each try had one challenge waiting, sent with no limit.

**2. Should a suggestion be refused when the same battle could still be accepted?** This is the open question in NOTES.md, and ordinary steps lead to it. With the units in bug 1, Ann challenges Bo for Morning. Bo then lists an Ox of 55 points, or Ann marks her Warlord. He's still offered Afternoon and Evening, and is only refused once he sends one. The same happens if she sent it with the Warlord marked, and then unmarks it. He's told why and nothing is lost, but he has to go the long way that the ticket meant to end, and gets other units.

### What I tried

All of it was on the built server, with the page in Chromium.
- **Battles:** 1,560 offers with random marks, limits and ties all matched a separate search of every choice of units.
- **Several at once:** 4,000 random actions, 16 at a time, left nobody with two games in a session, and no suggestion with other units. Disabling 30 accounts while they ticked a session left none of them free.
- **Strangers:** a visitor, another attendee and an admin were refused someone else's challenge and messages. An organizer couldn't give a role, disable an admin, or take over an invitation or an account.
- **Restarts:** challenges were the same after one. A suggestion that was pressed while the server was killed was sent once when it came back. With its data file cut short, the server refused to start and said why.
- **The page:** reload and Back with a session chosen, a session that ends or leaves the list, typing a limit on a slow network, counts that change while an organizer is asked, and a zone that reopens a played game.
- **Odd input:** all 598 time zones, a session in the year 9999, numbers such as “1,500” and “1.500”, and names with emoji, markup or right-to-left text.
- **Size:** with 550 attendees of ten units and a gap of 0, listing opponents took 30 to 50 ms on usual points. It took up to 1.7 s where a marked unit left no battle with anyone.
- **The proofs:** in a scratch copy, `stet prove` still passed with eight slips planted. Among them, a new gap was saved unconfirmed, long messages were dropped, messages were shown under the wrong player, someone joined with no number, and a moved session was accepted unseen. The program has none of these faults, and README.md now says where those proofs stop.
