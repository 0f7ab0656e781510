// A drag of the chosen copy's comma. Its moves show at once, but nothing is remembered until it's
// let go somewhere new.
import ../rules/commas { Move }
import ../rules/will { Comma }
import ./estate
import ./memory

data Drag {
  pointer: Int,
  start: Comma,       // Where the comma goes back to if the drag is called off.
  offset: F64 = 0.0,  // How many pixels the comma is drawn from the place where it now counts.
}

var current: Drag? = none

pub live is_under_way = @current is not none
pub live pointer = @current?.pointer
pub live offset = @current?.offset else 0.0

pub fn begin(by_pointer: Int) { @current = Drag { pointer: by_pointer, start: estate.comma } }

pub fn pull(to: Comma, pixels_off: F64) {
  claim never uses Storage.set

  if edit @current is some(drag) { drag.offset = pixels_off }
  estate.move_without_remembering(Move { id: estate.chosen, to })
}

pub fn let_go() {
  claim before memory.keep(_) {
    (old @current) is some(drag) and drag.start != (old estate.commas)[old estate.chosen]
  }

  if @current.take() is some(drag) and drag.start != estate.commas[estate.chosen] {
    memory.keep(estate.moves)
  }
}

pub fn call_off() {
  claim never uses Storage.set

  if @current.take() is some(drag) {
    estate.move_without_remembering(Move { id: estate.chosen, to: drag.start })
  }
}

// A button can make a change in the middle of a drag. That's remembered, so calling the drag off
// mustn't go back past it.
pub fn start_again_from_here() {
  if edit @current is some(drag) { drag.start = estate.comma }
}
