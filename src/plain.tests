// What a cell shows and what its error is, found the slow and obvious way, for the fast code to be
// compared with.
import ./color
import ./grid { Dots }
import ./row { Row, Cell }
import ./terminal { Shown }

// What a terminal shows for the cell.
pub fn shown(cell: Cell) -> Shown { terminal.display(Row.of([cell]).text)[0][0] }

// Compares what's on the screen with the picture, a dot at a time.
pub fn error(dots: Dots, on_screen: Shown) -> Int {
  var total = 0
  for at in 0..64 {
    total += color.distance([dots[0][at], dots[1][at], dots[2][at]], on_screen.dot(at % 8, at / 8))
  }

  total
}
