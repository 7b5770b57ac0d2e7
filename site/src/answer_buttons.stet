// What a player can do next with a challenge.
import calls
import widgets/dialog
import ../../src/answering
import ../../src/inbox { ShownChallenge }

pub view AnswerButtons(challenge: ShownChallenge) {
  live decision = calls.deciding_on(challenge.session)

  action call_off() {
    skip if running

    question = "Call off your game with {challenge.opponent.name}?"
    if await dialog.confirm(
      question,
      accept: "Call it off",
      decline: "Keep it",
      is_destructive: true,
    ) {
      await Server.answering.call_off(challenge.id)
    }
  }

  <div class="row end">
    match challenge.stage {
      :to_answer => {
        <button on.click={await Server.answering.decline(challenge.id)}>"Decline"</button>
        <button
          class="primary"
          on.click={await Server.answering.accept(challenge.id, @decision.seen)}
        >
          "Accept"
        </button>
      }
      :sent => <button on.click={await Server.answering.withdraw(challenge.id)}>"Withdraw"</button>
      :accepted => <button on.click={call_off()}>"Call off the game"</button>
      else => {
        <a class="button" href="/battle/{challenge.system_id}/{challenge.opponent_id}">
          "Set up a new battle"
        </a>
      }
    }
  </div>
}
