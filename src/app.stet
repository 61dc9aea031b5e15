// The state of the interface, and what the tester can do to it. There are no ports here.
import ./layout { Layout }

pub type App { pub readonly title: Text, pub readonly bytes: List<u8>, pub readonly layout: Layout }

pub fn App.new(title: Str, take bytes: List<u8>) -> App {
  layout = Layout.new(bytes, 80)
  App { title, bytes, layout }
}

// Wraps the text to the room that the screen has for it.
pub fn App.fit(edit self, columns: Size) {
  if columns != @layout.columns { @layout = Layout.new(@bytes, columns) }
}
