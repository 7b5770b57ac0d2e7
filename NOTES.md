# Notes

## Open questions
None.

## Rules that always hold
Who may see and do what:
- A visitor can only join or sign in.
- An attendee sees the game systems and sessions, other attendees' names, player numbers and units, which of those must play, and the sessions in which both are free.
- Only you can change your units, mark or unmark them, or say that you're free.
- Only its two players can see a challenge or its messages. A message is always shown as from the account that wrote it.
- Organizers are never given the players of a waiting challenge. They can learn how many a new gap, points limit or time zone would lapse. By asking about several they can often work the players out, and the owner has settled that this is acceptable.
- Nothing that your opponent writes uses up your messages.
- A message never stops being new before its reader's screen has shown it, or a notice of it.
- Nobody can send a challenge from your account. Only the player who was challenged can accept, decline or suggest another session, only the sender can withdraw, and either can call off an accepted game.
- Only an organizer can change the convention, its game systems or its sessions. Organizers also see email addresses, and who plays whom in accepted games. They can play too.
- Only an admin can give out roles.

Accounts:
- Every account has a player number. No two ever have the same one, and nobody's changes.

Names:
- No invisible character in a newly entered name, of any kind, changes how the text around it reads, and none is only spaces and invisible characters. Such a name is refused, with the reason.

Battles:
- Nobody lists more than ten units in all, across game systems.
- Units are never split or counted twice. Each side fields at least one, all its own and all from the battle's game system.
- The two totals are always within the game system's allowed gap.
- No battle is offered or sent that leaves out a unit that's then marked “Must play” in its game system, or has a side over the points limit. That's the lower of the sender's and the game system's, and a total equal to it fits.
- The battle that's offered or sent is the largest such one: no fair battle with the marked units and within the limit gives either side more points.
- No waiting or accepted challenge has a side over its game system's current limit.
- Nobody holds two accepted games in one session, and no two sessions overlap.
- A challenge lapses if either player edits or removes a unit in it. So does an accepted game whose session isn't over.
- Editing or removing a unit never lapses more challenges than its owner was warned of. The server refuses it otherwise.
- A waiting or accepted challenge has both players free, in a session that isn't canceled.
- Two players have only one challenge waiting between them in each session, and nobody has one waiting where they have a game.
- One player sends another at most 20 challenges for a session, counting those that have ended.
- A new gap, points limit or time zone never lapses a game or a challenge unless the organizer was shown the true counts and confirmed them. The server refuses it otherwise.
- A suggestion declines a waiting challenge and sends exactly one new one, for another session, or it does neither. The new one is no game until the other player accepts it.
- A suggestion never has other units than the challenge that it answers. Its points limit is the lower of that one's and the game system's current one.
- A challenge never ends without cause, or for a reason that isn't true.
- A challenge's players, units, session and points limit never change once it's sent, and one that was declined, withdrawn, called off or lapsed never comes back.

## Other rules that a user would notice
- Two people may have the same name. A player's number is shown beside it, in a badge that a typed name can't make. Sentences such as “Ann Lee declined.” have only the name.
- A name that was saved before invisible characters were checked stays, and is shown as it was. Whatever has it can be edited without changing it.
- Player numbers count up from 1 as people join or are invited, and older accounts got theirs oldest first. A withdrawn invitation's number is never used again. Everyone sees their own on their account page.
- Sessions are shown in the convention's time zone, which is UTC until an organizer sets it. One whose end is earlier than its start runs past midnight.
- A session that ends in the hour that's repeated when the clocks go back ends the first time round.
- A narrower gap lapses the waiting challenges and accepted games that no longer fit, and widening it brings nothing back. Games already played keep the gap that they were sent under.
- Setting or lowering a game system's points limit lapses the waiting challenges and accepted games that have a side above it, unless their session is over. Raising or clearing it brings nothing back. If a new gap rules one out too, the reason given is the gap.
- Correcting the time zone can reopen a session that the wrong zone had ended, along with its challenges. One that would have lapsed in the meantime, as by an edit to a unit, lapses then, even if it was really played. Putting the zone back doesn't restore it.
- The organizer is asked first if a new gap or points limit would lapse anything, or a new time zone would reopen or end a session that hasn't been removed. A gap and a limit that change together get one question, in which each challenge counts once. Canceling saves nothing, and leaves the form as it was typed. If the counts or the sessions have changed when they confirm, even to none, nothing is saved and they're asked again.
- A challenge that's waiting in a session that a new time zone ends expires, so it isn't counted as one that would lapse.
- A session can't be entered once it's over, nor changed or removed after that.
- About 600 people can join at once from one network address, such as the hall's Wi-Fi, and 600 more each hour.
- There's no blocking, and no limit on an account's total of challenges, since organizers can disable an account.
- Free sessions belong to the attendee, and not to one game system.
- Two game systems can't share a name, and nor can two sessions.
- A game system can't be removed while a unit or a challenge is under it.
- Where several choices of units have the marked ones and make the same total, those that their owner listed first play. A suggestion keeps its units, even if another choice would now be picked for the same totals.
- Units start unmarked. A mark stays when its unit is edited, even into another game system.
- Marking or unmarking isn't an edit, so it lapses nothing and makes no news. A waiting or accepted challenge tells you which of your own marked units it leaves out, and can still be accepted and played.
- A points limit is a whole number from 1 to 1,000,000, or empty for none. While a player's field has anything else, it shows a message in place of the opponents or the battle.
- A player's limit is kept in the page's address, so it survives a reload and carries over from the list to a battle. It applies only to the challenge that's sent with it, and to the suggestions that follow from that.
- If there's no battle, its page gives the first reason that's true: your marked units are over the limit, theirs are, or no choice of units gets within the gap.
- A new mark or limit only stops a battle from being sent if it changes the units.
- A challenge shows both players the limit that applied when it was sent, if there was one. While it's waiting or accepted it shows its game system's current gap, and so also the organizers' current limit, on a line of its own.
- Challenges with different limits count together, toward the one that may be waiting and toward the 20.
- A suggestion is an ordinary challenge from the player who made it. It starts with no messages, and counts toward their 20.
- A suggestion is refused, with the reason, if it leaves out a unit that's now marked or is no longer the largest battle. The owner has settled that. The first challenge can still be accepted or declined.
- The sessions to suggest are those that aren't over, in which both players are free, neither has a game, and no challenge is waiting between them. They're listed even if the 20, a mark or a larger battle would stop the suggestion, and the player is told that when they send it.
- A player may have several challenges waiting in one session, with different opponents.
- A challenge can be sent or answered until its session ends. One that's still waiting then expires.
- If a session has changed since you were shown it, you have to press again to send, suggest or accept a challenge in it.
- Any change to a unit counts as an edit, even to its name. Saving it unchanged doesn't, and nor does adding another unit.
- A player is warned of how many challenges an edit or a removal would lapse, accepted games included. If that has risen since the form or the question opened, nothing changes, and they're shown the new count and have to press again. That's so even if the form's warning had already caught up. If it has fallen, one press will do.
- A challenge also lapses if its session is removed, or a player is no longer free in it. If a session is only moved, its challenges and free players move with it.
- Disabling an account clears its free sessions, so its challenges and games lapse.
- Accepting a game makes both players' other challenges in that session lapse. They don't come back if it's called off.
- You can't untick a session that you have a game in without calling the game off.
- Players can exchange messages until their challenge ends, up to 50 each on each challenge. Those that were saved before that limit all stay, and count toward their own writer's 50.
- A challenge is marked as new when someone else changes it, writes about it or moves its session, and stays so until you've opened it and been shown that. No mail is sent about challenges.
- While you have a new challenge open, your opponent's newest message gets a notice if it hasn't been on the screen, even if the news is something else. The notice quotes its start and has a button that goes to it, and the mark then clears. It stays until the message has been on the screen, or you dismiss it or leave.
- A unit is worth 1 to 100,000 whole points. A gap is a number of points, and is set for each game system.
- Searching for an opponent or a time zone ignores case, accents and spaces at either end. A run of spaces counts as one, in the search and in the name.
- The list of opponents catches up every 15 seconds. Other screens follow changes as they happen.
