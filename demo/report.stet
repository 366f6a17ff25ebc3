// The lines that a scan prints.

import error
import treewalk { EventOf }
import ./folders { Folders, Usage }

pub fn describe(usage: Usage) -> Text {
  unit = if usage.bytes == 1 { "byte" } else { "bytes" }
  "{usage.files.with_noun("file", "files")}, {usage.bytes.text().with_commas()} {unit}"
}

// A name may have a line break or a terminal's escape in it.
fn shown(path: [Text]) -> Text { error.printable(path.join("/"), Int.max_value()) }

pub fn line_for(event: EventOf<Folders>) -> Text {
  match event {
    :enter(node) => "enter {shown(node.path)}\n"
    :leave(node) => "leave {shown(node.path)} ({node.ending.name}): {describe(node.summary)}\n"
  }
}

pub fn last_line(total: Usage) -> Text {
  var line = "done: {describe(total)}"
  if total.unreadable > 0 or total.skipped > 0 {
    line += "; {total.unreadable} unreadable, {total.skipped} skipped"
  }

  if total.vanished > 0 or total.replaced > 0 {
    line += "; {total.vanished} vanished, {total.replaced} replaced"
  }

  line
}
