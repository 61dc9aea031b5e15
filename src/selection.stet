// Where the tester has put the cursor, and what's selected. The positions are in the current text,
// so a verdict or an undo goes back to `at_cut`.
import ./nesting { Item }

pub type Selection =
  | at_cut                             // Nothing is selected, and the cursor is at the cut.
  | point(cursor: Size)                // Nothing is selected, and the cursor stays here.
  | range(anchor: Size, cursor: Size)  // Both ends are selected, and either may be first.
  | item(Item)                         // Its body is selected, with the cursor at its end.

// Returns a byte of the cursor's character, or none while the cursor goes with the cut.
pub fn Selection.cursor(self) -> Size? {
  match self {
    :at_cut => none
    :point(cursor) | :range(_, cursor) => cursor
    :item(item) => item.body.end - 1
  }
}

// Returns where the selection was begun, or none if nothing is selected.
pub fn Selection.anchor(self) -> Size? {
  match self {
    :at_cut | :point(_) => none
    :range(anchor, _) => anchor
    :item(item) => item.body.start
  }
}

// An item becomes an ordinary range once the cursor moves.
pub fn Selection.move_to(edit self, cursor: Size) {
  self = if @anchor() is some(anchor) { :range(anchor, cursor) } else { :point(cursor) }
}
