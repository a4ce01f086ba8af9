// The draft's picture, with a button over each square.
import browser
import widgets/shortcuts { Command }
import ../rules/draft { Tool }
import ../rules/grid { Square, Wind, columns, rows }
import ../rules/limits { max_dune_size }
import ../state/workshop
import ./canvas { Canvas }
import ./caption { Caption }

// The square that the keys act on, and the only one that Tab stops at.
var cursor = Square { column: 0, row: rows - 1 }

pub type Order = move(Wind) | mark(Tool) | undo

pub const commands: List<Command<Order>> = [
  Command { id: Order.move(:north), label: "Square to the north", keys: "up" },
  Command { id: :move(:east), label: "Square to the east", keys: "right" },
  Command { id: :move(:south), label: "Square to the south", keys: "down" },
  Command { id: :move(:west), label: "Square to the west", keys: "left" },
  Command { id: :mark(:road), label: "Road", keys: "r" },
  Command { id: :mark(:camp), label: "Camp", keys: "c" },
  Command { id: :mark(:well), label: "Well", keys: "w" },
  Command { id: :mark(:sweep), label: "Sweep a dune away", keys: "0" },
  Command { id: :undo, label: "Undo an edit", keys: "z" },
]

const dune_commands: List<Command<Order>> = List.filled_by(max_dune_size, i => {
  Command { id: Order.mark(:dune(i + 1)), label: "Dune of size {i + 1}", keys: "{i + 1}" }
})

var listener = shortcuts.Listener()

pub fn hear(event: KeyEvent) {
  order = @listener.press(event, commands + dune_commands) else return
  match order {
    :move(wind) => {
      next = @cursor.downwind(wind, 1)
      if next.is_beside(@cursor) { @cursor = next }
    }
    // A key that's held down would put a thing down and take it up again.
    :mark(chosen) => if not event.repeat { workshop.mark(chosen, @cursor) }
    :undo => return workshop.take_back()
  }

  Window.focus(id_of(@cursor))
}

fn id_of(square: Square) -> HtmlName { "square-{square.column + 1}-{square.row + 1}" }

pub view Board() {
  live blamed = workshop.draft.faults().flat_map(fault => fault.squares)

  <div class="board">
    <Canvas subject={:draft} aria-hidden="true"/>
    <div class="squares" role="grid" aria-label="The draft's desert">
      for row in 0..rows {
        <div role="row">
          for column in 0..columns {
            square = Square { column, row }
            <div role="gridcell"><Spot square={square} is_blamed={@blamed.has(square)}/></div>
          }
        </div>
      }
    </div>
    <Caption><p id="report" role="status">{workshop.report}</p></Caption>
  </div>
}

view Spot(square: Square, is_blamed: Bool) {
  <button
    id={id_of(square)}
    class="plain"
    class.blamed={is_blamed}
    aria-label="{workshop.draft.describe(square)}{if is_blamed { ", at fault" } else { "" }}"
    tabindex={if square == @cursor { 0 } else { -1 }}
    on.focus={@cursor = square}
    on.click={
      @cursor = square
      workshop.mark(workshop.tool, square)
    }
  ></button>
}
