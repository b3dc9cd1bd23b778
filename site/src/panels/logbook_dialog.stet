import fields
import icons { Icon }
import extra/data_table
import widgets/dialog
import ../rules/evening { Kind, Number, deal }
import ../rules/logbook { Entry }
import ../rules/rank { rank_for }
import ../state/address
import ../state/arrival
import ../state/saves
import ../state/session
import ../state/tide

data Line {
  kind: Kind,
  number: Number,
  rank: Text? = none,
  boats: Text = "",
  coins: Int? = none,
  target: Int? = none,
}

Line is fields.Fields

fn line_for(kind: Kind, number: Number, entry: Entry) -> Line {
  best = entry.best else return Line { kind, number }
  Line {
    kind,
    number,
    rank: rank_for(kind, best.taken.coins, best.target.coins).title,
    boats: "{best.taken.boats}/{best.target.boats}",
    coins: best.taken.coins,
    target: best.target.coins,
  }
}

fn lines_of(kind: Kind) -> List<Line> {
  saves.logbooks.of(kind).entries.map((number, entry) => line_for(kind, number, entry)).reversed()
}

// Dealing is slow, so these two are worked out only for the lines that are drawn, and no line needs
// to be dealt for both.
fn progress_in(line: Line) -> Text {
  latest = saves.logbooks.of(line.kind).latest_try(deal(line.kind, line.number))
  turn = latest.harbor.turn() else return "Finished"
  "Still on turn {turn}"
}

fn has_chimes(line: Line) -> Bool {
  line.rank is not none
    and saves.logbooks.of(line.kind).best_try(deal(line.kind, line.number)) is not none
}

pub view LogbookDialog(on.close) {
  live lines = lines_of(session.kind) + lines_of(session.kind.other())
  live columns = [
    data_table.column("number", "Evening"),
    data_table.column("rank", "Rank", sortable: false),
    data_table.column("boats", "Boats", sortable: false, numeric: true),
    data_table.column("coins", "Coins", numeric: true),
    data_table.column("target", "Target", numeric: true),
    data_table.actions_column("Chimes"),
  ]
  live table = data_table.table(@lines, line => "{line.kind.name} {line.number}", @columns)

  <dialog.Dialog class="roomy" aria-label="Your logbook" on.close={on.close()}>
    // A dialog opens scrolled to whatever has the focus.
    <h2 tabindex="-1" autofocus>"Logbook"</h2>
    if @lines.is_empty() {
      <p>
        "Nothing is written here yet. Place a die, and this {session.kind.name} will be the first."
      </p>
    } else {
      <p>"Your best try at each evening and regatta, kept in this browser."</p>
      <data_table.Table table={@table} label="Evenings and regattas">
        view cell(line, field) {
          match field {
            "number" => <a href={address.of(line.kind, line.number)} on.click={on.close()}>
              if line.kind is :evening { "No. {line.number}" } else { "Regatta {line.number}" }
            </a>
            "rank" => "{line.rank else progress_in(line)}"
            "actions" => if has_chimes(line) {
              <button
                class="icon"
                aria-label="Play your best try at {line.kind.name} {line.number}"
                data-tip="Play your best try"
                on.click={
                  tide.play_best_try(line.kind, line.number)
                  on.close()
                }
              >
                <Icon name={icons.play}/>
              </button>
            }
            else => "{@table.cell_text(line, field)}"
          }
        }
      </data_table.Table>
      if @table.page_count > 1 { <data_table.Footer table={@table}/> }
    }
    <footer>
      <button
        on.click={
          arrival.open_tonight()
          on.close()
        }
      >
        "Play tonight's"
      </button>
      <button
        on.click={
          address.open_another(:evening)
          on.close()
        }
      >
        "Play a new one"
      </button>
      <button class="primary" on.click={on.close()}>"Close"</button>
    </footer>
  </dialog.Dialog>
}
