import addr

// The message if the file is bad, or else the line that ::1 goes by.
fn outcome_of(contents: Str) -> Text {
  snapshot = Snapshot { name: "limits", stat: none, contents: :bytes(copy contents.bytes) }
  taken = snapshot.limits() catch e { return "{e}" }
  line = taken.line_for(addr.parse("::1") else panic("not an address")) else return "no line"
  "line {line.number}"
}

table Piece | text: Str {
  address   | "::1"
  space     | " "
  refuse    | "refuse"
  comment   | "#"
  lf        | "\n"
  cr        | "\r"
}

test "a file means the same whether or not it's saved with a byte order mark" (
  pieces: List<Piece>,
) {
  contents = pieces.map(piece => piece.text).join("")
  expect outcome_of("\u{feff}{contents}") == outcome_of(contents)
}
