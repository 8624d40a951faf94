// The end of a shift: a row for each guest whose order was taken.
import fields
import extra/data_table
import widgets/dialog { AlertDialog }
import ../game
import ../keyboard
import ../rules/dish { Side }
import ../rules/food { Plate }
import ../rules/roster { Turn }
import ../rules/shift { Shift }
import ./verdict_dialog { PlatedSide }

// The words of a row. Its plates are drawn from the shift.
data Line { index: Int, guest: Text, score: Int, tip: Text }
Line is fields.Fields

fn lines(kept: Shift) -> List<Line> {
  List.filled_by(kept.rows.size, index => {
    row = kept.rows[index]
    guest = Turn { shift: kept.number, number: index + 1 }.guest()
    tip = if row.is_complaint() { "Complaint" } else { "{row.earned()}" }
    Line { index, guest: "{index + 1}. {guest.title}", score: row.score, tip }
  })
}

pub view Receipt() {
  kept = game.book.shift else return

  <AlertDialog
    class="receipt paper"
    aria-label="The receipt"
    on.close={game.back_to_menu()}
    on.keydown={keyboard.in_dialog(event)}
  >
    <h2 tabindex="-1" autofocus>"Receipt for shift {kept.number}"</h2>
    <Rows kept={kept}/>
    <footer>
      <p>
        <b>"Takings: {kept.takings()}"</b>
        " {kept.rows.size} guests, {kept.complaints().with_noun("complaint", "complaints")}"
      </p>
      <button class="primary" on.click={game.back_to_menu()}>"Menu"</button>
    </footer>
  </AlertDialog>
}

view Rows(kept: Shift) {
  live columns = [
    data_table.column("guest", "Guest", sortable: false),
    data_table.column("score", "Score", sortable: false),
    data_table.column("tip", "Tip", sortable: false, numeric: true),
    data_table.column("plates", "Order", cell_class: "wrap", has_data: false),
  ]
  live table = data_table.table(lines(kept), line => "{line.index}", @columns)

  <data_table.Table table={@table} label="Guests" class="rows">
    view cell(line, field) {
      row = kept.rows.get(line.index) else return
      match field {
        "plates" => <ul>
          for i, plate in row.plates key i { <ReceiptPlate plate={plate}/> }
        </ul>
        "tip" => <b class.complaint={row.is_complaint()}>{line.tip}</b>
        else => "{@table.cell_text(line, field)}"
      }
    }
  </data_table.Table>
}

view ReceiptPlate(plate: Plate) {
  <li>
    <b>"{plate.item.dish.title} " <small>"Wanted {plate.item.wish.words} "</small></b>
    if plate.served() is some(item) {
      <div class="sides">
        for side in Side.all { <PlatedSide item={item} side={side}/> }
      </div>
    } else {
      <p class="dropped">"Dropped"</p>
    }
  </li>
}
