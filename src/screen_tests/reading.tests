// Helpers that read a screen's text.
import ../chart { Square }

// Returns a square by its column and row, counting from 1 as the player does.
pub fn place(column: Int, row: Int) -> Square { chart.square_at(column - 1, row - 1) }

// Returns the three middle characters of one of a square's two lines.
pub fn drawn_on(screen: Str, square: Square, line: Int) -> Text {
  chars = screen.lines()[1 + chart.row_of(square) * 2 + line].pad_end(80).char_list()
  left = chart.column_of(square) * 5 + 1
  "{chars[left]}{chars[left + 1]}{chars[left + 2]}"
}

// Returns what's drawn on top of each square.
pub fn tops(screen: Str) -> List<Text> { List.filled_by(99, square => drawn_on(screen, square, 0)) }

// Returns the squares that show this mark.
pub fn marked(screen: Str, mark: Str) -> List<Int> {
  List.filled_by(99, square => square).filter(square => drawn_on(screen, square, 0).contains(mark))
}

// Returns a row of the sidebar, with one space between words.
pub fn sidebar(screen: Str, row: Int) -> Text {
  var text = ""
  for char in screen.lines()[row].pad_end(80).char_list()[56..] { text.push_char(char) }
  text.words().list().join(" ")
}

// Returns the cards in the tide, with no brackets.
pub fn tide_on(screen: Str) -> Text { sidebar(screen, 1).replace("[", "").replace("]", "") }

// Returns the word or two that say why each of the six boats can't sail, if there are any.
pub fn troubles(screen: Str) -> List<Text> {
  [5, 6, 7, 10, 11, 12].map(row => {
    line = sidebar(screen, row)
    ["aground", "stranded 1", "stranded 2"].filter(state => line.contains(state)).join("")
  })
}

// Returns whether each of the player's boats says that it has sailed.
pub fn sailed(screen: Str) -> List<Bool> {
  [5, 6, 7].map(row => sidebar(screen, row).contains("sailed"))
}
