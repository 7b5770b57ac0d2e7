// An attendee's days at the convention, where they tick the sessions that they're free in.
import time
import ../../src/inbox { ShownChallenge }
import ../../src/schedule { Slot }
import ./layout { Shell }
import ./parts { PlayerName }
import ./stages { StageBadge }
import ./wording

view ScheduleScreen() at "/schedule" in Shell {
  live slots = await Server.schedule.mine()
  live challenges = await Server.inbox.list()

  <title>"My schedule"</title>
  <header>
    <hgroup>
      <h1>"My schedule"</h1>
      <p>"Tick the sessions when you'd like a game. Times are the convention's own."</p>
    </hgroup>
  </header>
  if @slots.is_empty() {
    <p class="empty">"The organizers haven't entered any sessions yet."</p>
  }
  <div class="days">
    for day in days_of(@slots) key day {
      <div class="day">
        <h2>{wording.long_day(day)}</h2>
        for slot in @slots if slot.session.details.day == day key slot.session.id {
          <SlotCard
            slot={slot}
            challenges={@challenges.filter(it => it.session_id == slot.session.id)}
          />
        }
      </div>
    }
  </div>
}

fn days_of(slots: [Slot]) -> List<time.Date> {
  var days = List<time.Date>()
  for slot in slots {
    if not days.has(slot.session.details.day) { days.push(slot.session.details.day) }
  }

  days
}

view SlotCard(slot: Slot, challenges: [ShownChallenge]) {
  live has_game = challenges.any(it => it.stage is :accepted)
  live id = slot.session.id
  live details = slot.session.details

  // The box shows the value that's being saved until the server replies.
  live is_free = Server.schedule.set_free.pending_for(@id)?.is_free else slot.is_free

  <article
    class="card slot"
    class.free={@is_free}
    class.booked={@has_game}
    class.over={slot.session.is_over}
  >
    <hgroup>
      <h3>{@details.name}</h3>
      <p>{wording.hours(@details)}</p>
    </hgroup>
    if slot.session.is_over {
      <p class="muted">"This session is over."</p>
    } else if not @has_game {
      <label>
        <input
          type="checkbox"
          aria-label="I'm free to play in {@details.name}"
          checked={@is_free}
          on.change={Server.schedule.set_free(@id, checked)}
        />
        "I'm free to play"
      </label>
      if challenges.any(it => stages.is_live(it.stage)) {
        <small class="muted">"If you untick this, the challenges below will lapse."</small>
      }
    }
    for challenge in challenges if challenge.stage is :to_answer | :sent | :accepted | :played {
      <div class="entry">
        <a href="/challenges/{challenge.id}">
          "{challenge.system} with " <PlayerName tag={challenge.opponent}/>
        </a>
        <StageBadge stage={challenge.stage}/>
      </div>
    }
    if slot.is_open {
      <a class="button" href="/?session={@id}" aria-label="Find an opponent for {@details.name}">
        "Find an opponent"
      </a>
    }
  </article>
}
