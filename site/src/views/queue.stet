// The matches that haven't been called, in the order that they're likely to be.
import fields
import extra/data_table
import ../draw { MatchId }
import ../state/dialogs
import ../state/session { clock }
import ../words
import ./parts { Code }

data Row { id: MatchId }

Row is fields.Fields

pub view Queue() {
  live rows = session.queue.map(booking => Row { id: booking.id })
  live columns = [
    data_table.column("match", "Match", width: 290, cell_class: "card-top", has_data: false),
    data_table.column("call", "Likely call", has_data: false),
    data_table.column("stakes", "What depends on it", has_data: false),
    data_table.column("state", "State", cell_class: "state", has_data: false),
  ]
  live table = data_table.table(@rows, row => "{row.id}", @columns, is_paged: false)

  <data_table.Table
    table={@table}
    label="Queue"
    empty="Every match has been called."
    class="compact matches"
    style.max-height="20rem"
  >
    view cell(row, field) {
      booking = session.likely_plan.bookings[row.id]
      match field {
        "match" => <button class="link" on.click={dialogs.open(:match_details(row.id))}>
          <Code id={row.id}/>" {words.versus(session.tonight, row.id)}"
        </button>
        "call" => <span>"{clock(booking.start)} on {booking.mat.title}"</span>
        "stakes" => <span>{words.stakes(session.tonight.stakes(row.id))}</span>
        else => <span>{words.readiness(session.tonight, row.id)}</span>
      }
    }
  </data_table.Table>
  <p class="footnote">
    "A free mat gets the ready match with the most matches in a row still to follow it, "
    "and of those, the one with the most in all."
  </p>
}
