// The organizers' view of how full each session is, and of who plays whom.
import extra/data_table { DataTable }
import ../../src/board
import ./layout { OrganizerDesk }
import ./parts { PlayerName }
import ./wording

view BoardScreen() at "/organize/games" in OrganizerDesk {
  live overview = await Server.board.overview()
  live columns = [
    data_table.column("session", "Session", sortable: false, filter: true),
    data_table.column("system", "Game system", filter: true),
    data_table.column("challenger.name", "Challenger", cell_class: "wrap", also_shows: [
      "challenger.number",
    ]),
    data_table.column("opponent.name", "Opponent", cell_class: "wrap", also_shows: [
      "opponent.number",
    ]),
    data_table.column("points", "Points in all", numeric: true),
  ]
  live table = data_table.table(@overview.games, game => game.id, @columns)

  <title>"Games"</title>
  if @overview.turnouts.is_empty() {
    <div class="card stack">
      <h2>"Open the hall in three steps"</h2>
      <a href="/organize/convention">"1. Name the convention and set its time zone"</a>
      <a href="/organize/systems">"2. Enter the game systems and their point gaps"</a>
      <a href="/organize/sessions">"3. Enter the sessions"</a>
    </div>
  } else {
    <dl class="stats">
      for turnout in @overview.turnouts {
        <div data-tip={wording.day_and_hours(turnout.session)}>
          <dt>{turnout.session.name}</dt>
          <dd>{turnout.games.with_noun("game", "games")}</dd>
          <dd>"{turnout.looking} free with no game"</dd>
        </div>
      }
    </dl>
    <div class="card table-card">
      <DataTable table={@table} label="Games" empty="No challenge has been accepted yet.">
        view cell(game, field) {
          match field {
            "challenger.name" => <span><PlayerName tag={game.challenger}/></span>
            "opponent.name" => <span><PlayerName tag={game.opponent}/></span>
            else => "{@table.cell_text(game, field)}"
          }
        }
      </DataTable>
    </div>
  }
}
