# Notes

These are the program's rules, with each subject in one place. Those under **Always** must hold whatever else changes. Those under **Also** are the others that a user would notice, and that neither SPEC.md nor README.md gives.

## Who may see and do what
**Always**
- A visitor can only join or sign in.
- An attendee sees the game systems and sessions, other attendees' names, player numbers and units, which of those must play, and the sessions in which both are free.
- Only you can change your units, mark or unmark them, or say that you're free.
- Only its two players can see a challenge or its messages.
- Nobody can send a challenge from your account. Only the player who was challenged can accept, decline or suggest another session, only the sender can withdraw, and either can call off an accepted game.
- Only an organizer can change the convention, its game systems or its sessions. Organizers also see email addresses, and who plays whom in accepted games. They can play too.
- Organizers are never given the players of a waiting challenge. They may ask what any gap, points limit or time zone would lapse, even though several answers often let them work the players out.
- Only an admin can give out roles.

## Accounts and names
**Always**
- Every account has a player number. No two ever have the same one, and nobody's changes.
- No invisible character in a newly entered name, of any kind, changes how the text around it reads, and none is only spaces and invisible characters. Such a name is refused, with the reason.

**Also**
- Player numbers count up from 1 as people join or are invited, and older accounts got theirs oldest first. A withdrawn invitation's number is never used again.
- A number is shown in a badge that a typed name can't make, and everyone sees their own on their account page. Sentences such as “Ann Lee declined.” have only the name.
- Two game systems can't share a name, and nor can two sessions.
- Whatever has a name from before the rule for names can be edited without changing that name.
- Disabling an account clears its free sessions, and enabling it doesn't bring them back.
- About 600 people can join at once from one network address, such as the hall's Wi-Fi, and 600 more each hour.

## Units and battles
**Always**
- Nobody lists more than ten units in all, across game systems.
- Units are never split or counted twice. Each side fields at least one, all its own and all from the battle's game system.
- The two totals are always within the game system's allowed gap.
- No battle is offered or sent that leaves out a unit that's then marked “Must play” in its game system.
- The battle that's offered or sent is the largest: no fair battle with the marked units and within the points limit gives either side more points.

**Also**
- A unit is worth 1 to 100,000 whole points. A gap is a number of points, and is set for each game system.
- A game system can't be removed while a unit or a challenge is under it.
- Where several choices of units have the marked ones and make the same total, those that their owner listed first play.
- Units start unmarked. Changing a mark makes no news, and a mark stays even if its unit is moved to another game system. A waiting or accepted challenge tells you which of your own marked units it leaves out, and can still be accepted and played.
- If there's no battle, its page gives the first reason that's true: your marked units are over the limit, theirs are, or no choice of units gets within the gap.
- Searching for an opponent or a time zone ignores case, accents and spaces at either end. A run of spaces counts as one, in the search and in the name.
- The list of opponents catches up every 15 seconds. Other screens follow changes as they happen.

## Points limits
**Always**
- No battle is offered or sent with a side over the points limit. That's the lower of the sender's and the game system's, and a total equal to it fits.
- No waiting or accepted challenge has a side over its game system's current limit.

**Also**
- A limit is a whole number from 1 to 1,000,000, or empty for none. While a player's field has anything else, it shows a message in place of the opponents or the battle.
- A player's limit is kept in the page's address, so it survives a reload and carries over from the list to a battle. It applies only to the challenge that's sent with it, and to the suggestions that follow from that.
- A challenge shows both players the limit that applied when it was sent, if there was one. While it's waiting or accepted, it also shows the organizers' current limit, on a line of its own.

## Sessions
**Always**
- Nobody holds two accepted games in one session, and no two sessions overlap.

**Also**
- Sessions are shown in the convention's time zone, which is UTC until an organizer sets it. One whose end is earlier than its start runs past midnight. One that ends in the hour that's repeated when the clocks go back ends the first time round.
- A session can't be entered once it's over, nor changed or removed after that. If one is moved, its challenges and free players move with it.
- Free sessions belong to the attendee, and not to one game system. You can't untick one that you have a game in without calling the game off.

## Challenges
**Always**
- A challenge is only sent for a session that's still on, in which both players are free and neither has a game.
- A challenge's players, units, session and points limit never change once it's sent.
- Two players have only one challenge waiting between them in each session, whatever its limit.
- One player sends another at most 20 challenges for a session, counting suggestions, those with other limits and those that have ended.

**Also**
- A player may have several challenges waiting in one session, with different opponents. Nothing limits their total, and nobody can be blocked.
- A challenge can be sent or answered until its session ends. One that's still waiting then expires.
- If a session has changed since you were shown it, you have to press again to send, suggest or accept a challenge in it. A new mark or limit only stops a battle from being sent if it changes the units.
- A waiting or accepted challenge shows its game system's current gap. One that has ended shows the gap that it was sent under.

## Suggestions
**Always**
- A suggestion declines a waiting challenge and sends exactly one new one, for another session, or it does neither. The new one is no game until the other player accepts it.
- It never has other units than the challenge that it answers, even if another choice would now be picked for the same totals. Its points limit is the lower of that one's and the game system's current one.

**Also**
- It's an ordinary challenge from the player who made it, and starts with no messages.
- The sessions to suggest are those that aren't over, in which both players are free, neither has a game, and no challenge is waiting between them.
- It's refused if it would be over the 20, leaves out a unit that's now marked, or is no longer the largest battle. The sessions are listed all the same, and the player is given the reason when they send it. The first challenge can still be accepted or declined.

## What makes a challenge lapse
**Always**
- A waiting challenge or an accepted game whose session isn't over lapses when:
  - either player edits or removes a unit in it;
  - either player is no longer free in its session, or that session is removed;
  - it no longer fits its game system's gap or points limit;
  - it's still waiting, and either player gets a game in its session.
- A challenge never ends without cause, or for a reason that isn't true.
- One that was declined, withdrawn, called off or lapsed never comes back, even if the cause is undone.

**Also**
- Any change to a unit counts as an edit, even to its name. Saving it unchanged doesn't, and nor does marking it, unmarking it or adding another unit.
- If a new gap and a new limit both rule a challenge out, the reason given is the gap.
- Correcting the time zone can reopen a session that the wrong zone had ended, along with its challenges. One that would have lapsed in the meantime lapses then, even if it was really played.

## Asking an organizer first
**Always**
- A new gap, points limit or time zone never lapses a game or a challenge unless the organizer was shown the true counts and confirmed them. The server refuses it otherwise.

**Also**
- They're asked about a new time zone whenever it would reopen or end a session that hasn't been removed. A challenge that's waiting in a session that it ends expires, so it isn't counted.
- A gap and a limit that change together get one question, in which each challenge counts once.
- Canceling saves nothing, and leaves the form as it was typed.
- If the counts or the sessions have changed when they confirm, even to none, nothing is saved and they're asked again.

## Warning a player
**Always**
- Editing or removing a unit never lapses more challenges, accepted games included, than its owner was warned of. The server refuses it otherwise.

**Also**
- If the count has risen since the form or the question opened, they're shown the new one and have to press again. That's so even if the form's warning had already caught up. If it has fallen, one press will do.

## Messages and news
**Always**
- A message is always shown as from the account that wrote it.
- Nothing that your opponent writes uses up your messages.
- A message never stops being new before its reader's screen has shown it, or a notice of it.

**Also**
- Players can exchange messages until their challenge ends. Every saved message counts toward its writer's 50 on that challenge, however old it is.
- A challenge is marked as new when someone else changes it, writes about it or moves its session, and stays so until you've opened it and been shown that. No mail is sent about challenges.
- While you have a new challenge open, your opponent's newest message gets a notice if it hasn't been on the screen, even if the news is something else. The notice quotes its start and has a button that goes to it, and the mark then clears. It stays until the message has been on the screen, or you dismiss it or leave.
