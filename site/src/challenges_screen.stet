// All of an attendee's challenges, with those that need an answer first.
import avatar { Avatar }
import ../../src/inbox { ShownChallenge }
import ./layout { Shell }
import ./parts { PlayerName }
import ./stages { Group, StageBadge }
import ./wording

view ChallengesScreen() at "/challenges" in Shell {
  live challenges = await Server.inbox.list()

  <title>"Challenges"</title>
  <h1>"Challenges"</h1>
  if @challenges.is_empty() {
    <div class="empty">
      <p>"The challenges that you send and receive will be here."</p>
      <a class="button" href="/">"Find an opponent"</a>
    </div>
  }
  for group in Group.all {
    members = @challenges.filter(challenge => stages.group_of(challenge.stage) == group)
    if members.is_empty() { continue }
    <h2>{group.title}</h2>
    <ChallengeList class="group-{group.name}" challenges={members}/>
  }
}

pub view ChallengeList(challenges: [ShownChallenge], ...ul) {
  <ul class="list card" ...>
    for challenge in challenges {
      <li>
        <Avatar name={challenge.opponent.name} class="wide-only"/>
        <div>
          <a href="/challenges/{challenge.id}">
            "{challenge.system} with " <PlayerName tag={challenge.opponent}/>
          </a>
          if challenge.is_unread { " " <span class="count">"New"</span> }
          <small>"{challenge.session.name} · {wording.day_and_hours(challenge.session)}"</small>
          if not stages.is_live(challenge.stage) { <small>{challenge.explanation}</small> }
        </div>
        <span class="number">{wording.totals(challenge.battle)}</span>
        <span class="stage"><StageBadge stage={challenge.stage}/></span>
      </li>
    }
  </ul>
}
