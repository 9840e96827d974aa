// Shows lines in the user's pager, or prints them if standard output isn't a terminal.
import error
import user

// Each piece costs a write to the pager, and a timeline can have millions of short lines.
const piece_bytes = 32 * 1024

// Calls `draw` with a function that adds a line. If the user quits early, `draw` is stopped, and
// that isn't a failure.
pub fn show(draw: fn(fn(Str) fails error.Error) fails error.Error) {
  user.any_pager(add => {
    var piece = ""
    draw(line => {
      piece.add("{line}\n")
      if piece.size >= piece_bytes {
        add(piece)
        piece.clear()
      }
    })

    add(piece)
  })
}
