import fields
import icons { Icon }
import extra/data_table
import widgets/dialog
import ../rules/evening { Evening, Number }
import ../rules/logbook { Entry }
import ../rules/rank { rank_for }
import ../state/session
import ../state/tide

data Line {
  evening: Number,
  rank: Text? = none,
  boats: Text = "",
  coins: Int? = none,
  target: Int? = none,
}

Line is fields.Fields

fn line_for(evening: Number, entry: Entry) -> Line {
  best = entry.best else return Line { evening }
  Line {
    evening,
    rank: rank_for(:evening, best.taken.coins, best.target.coins).title,
    boats: "{best.taken.boats}/{best.target.boats}",
    coins: best.taken.coins,
    target: best.target.coins,
  }
}

// Dealing an evening is slow, so these two are worked out only for the lines that are drawn.
fn progress_in(evening: Number) -> Text {
  turn = session.logbooks[0].latest_try(Evening(evening)).harbor.turn() else return "Finished"
  "Still on turn {turn}"
}

fn has_chimes(evening: Number) -> Bool {
  session.logbooks[0].best_try(Evening(evening)) is not none
}

pub view LogbookDialog(on.close) {
  live lines =
    session.logbooks[0].entries.map((number, entry) => line_for(number, entry)).reversed()
  live columns = [
    data_table.column("evening", "Evening"),
    data_table.column("rank", "Rank", sortable: false),
    data_table.column("boats", "Boats", sortable: false, numeric: true),
    data_table.column("coins", "Coins", numeric: true),
    data_table.column("target", "Target", numeric: true),
    data_table.actions_column("Chimes"),
  ]
  live table = data_table.table(@lines, line => "{line.evening}", @columns)

  <dialog.Dialog class="roomy" aria-label="Your logbook" on.close={on.close()}>
    <h2>"Logbook"</h2>
    if @lines.is_empty() {
      <p>"Nothing is written here yet. Place a die, and this evening will be the first."</p>
    } else {
      <p>"Your best try at each evening, kept in this browser."</p>
      <data_table.Table table={@table} label="Evenings">
        view cell(line, field) {
          match field {
            "evening" => <a href="?evening={line.evening}" on.click={on.close()}>
              "No. {line.evening}"
            </a>
            "rank" => "{line.rank else progress_in(line.evening)}"
            "actions" => if has_chimes(line.evening) {
              <button
                class="icon"
                aria-label="Play your best try at evening {line.evening}"
                data-tip="Play your best try"
                on.click={
                  tide.play_best(line.evening)
                  on.close()
                }
              >
                <Icon name={icons.play}/>
              </button>
            }
            else => "{@table.cell_text(line, field)}"
          }
        }
      </data_table.Table>
      if @table.page_count > 1 { <data_table.Footer table={@table}/> }
    }
    <footer>
      <button
        on.click={
          session.open_tonight()
          on.close()
        }
      >
        "Play tonight's"
      </button>
      <button
        on.click={
          session.open_another(:evening)
          on.close()
        }
      >
        "Play a new one"
      </button>
      <button class="primary" autofocus on.click={on.close()}>"Close"</button>
    </footer>
  </dialog.Dialog>
}
