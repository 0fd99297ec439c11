// A grid of cells that can be painted in pixels, two to a cell, and written on.
import extra/tui { Frame, Style }

// One of the terminal's 256 numbered colors.
pub type Color = u8

// Rows of pixels from the top down, with a letter of `paint` for each, and a space for a gap.
pub type Art = List<Text>

table paint(letter: u8) -> Color? {
  'h'  => 216  // skin
  'w'  => 231  // white
  'l'  => 252  // light gray
  'k'  => 16   // black
  'r'  => 160  // red
  'c'  => 159  // glass
  's'  => 246  // steel
  'd'  => 238  // slate
  'b'  => 94   // timber
  'g'  => 22   // dark leaves
  'G'  => 28   // light leaves
  'y'  => 220  // straw
  'o'  => 136  // thatch
  't'  => 130  // tiles
  'e'  => 230  // plaster
  else => none
}

data Letter { char: Char, color: Color }

// The backdrop is only ever a background color. So without colors, everything that matters to the
// game is still there as a silhouette, and the sky is blank.
data Cell { backdrop: Color, top: Color? = none, bottom: Color? = none, letter: Letter? = none }

// Whatever is drawn outside the picture is left out.
pub type Picture { pub readonly columns: Size, pub readonly rows: Size, cells: List<Cell> }

pub fn Picture.new(columns: Size, rows: Size, backdrop: Color) -> Picture {
  Picture { columns, rows, cells: List.filled(columns * rows, Cell { backdrop }) }
}

fn Picture.index(self, column: Int, row: Int) -> Int? {
  if 0 <= column < @columns and 0 <= row < @rows { row * @columns + column } else { none }
}

// Blanks `width` cells to a backdrop of this color.
pub fn Picture.fill(edit self, column: Int, row: Int, width: Int, backdrop: Color) {
  for offset in 0..width {
    if @index(column + offset, row) is some(at) { @cells[at] = Cell { backdrop } }
  }
}

// `y` counts pixels from the top.
pub fn Picture.plot(edit self, column: Int, y: Int, color: Color) {
  at = @index(column, y.floor_div(2)) else return
  edit cell = @cells[at]
  cell.letter = none
  if y % 2 == 0 { cell.top = color } else { cell.bottom = color }
}

// Paints `art` with its bottom left pixel at (`left`, `bottom`).
pub fn Picture.stamp(edit self, left: Int, bottom: Int, art: Art) {
  for x in 0..art_width(art) { @stamp_column(left + x, bottom, art, x) }
}

// Paints just column `x` of `art`.
pub fn Picture.stamp_column(edit self, column: Int, bottom: Int, art: Art, x: Int) {
  for down, line in art {
    if line[x] == ' ' { continue }
    color = paint(line[x]) else panic("the art has a letter with no color")
    @plot(column, bottom - (art.size - 1 - down), color)
  }
}

pub fn art_width(art: Art) -> Size { art[0].size }

// Writes over the backdrop. Each character has to be one cell wide.
pub fn Picture.write(edit self, column: Int, row: Int, text: Str, color: Color) {
  for offset, char in text.char_list() {
    if @index(column + offset, row) is some(at) { @cells[at].letter = Letter { char, color } }
  }
}

// Writes on a backdrop of its own.
pub fn Picture.label(edit self, column: Int, row: Int, text: Str, color: Color, backdrop: Color) {
  @fill(column, row, text.char_count(), backdrop)
  @write(column, row, text, color)
}

// Returns the cell's character, its color and its background.
fn Cell.look(self) -> (Char, Color, Color) {
  if @letter is some(letter) { return (letter.char, letter.color, @backdrop) }
  match (@top, @bottom) {
    (none, none) => (' ', @backdrop, @backdrop)
    (some(top), none) => ('▀', top, @backdrop)
    (none, some(bottom)) => ('▄', bottom, @backdrop)
    (some(top), some(bottom)) => (if top == bottom { '█' } else { '▀' }, top, bottom)
  }
}

pub fn Picture.put_on(self, edit frame: Frame, top_row: Int) {
  for at, cell in @cells {
    (char, color, background) = cell.look()
    style = Style { color: :numbered(color), background: :numbered(background) }
    frame.put(at % @columns, top_row + at / @columns, "{char}", style)
  }
}

// The characters alone, with a Text for each row.
pub fn Picture.lines(self) -> List<Text> {
  List.filled_by(@rows, row => {
    @cells[row * @columns..(row + 1) * @columns].map(cell => "{cell.look().0}").join("")
  })
}

test "two pixels share a cell, and text covers them" {
  var picture = Picture.new(4, 2, 0)
  picture.stamp(0, 2, ["h h ", "hh  ", "  hh"])
  expect picture.lines() == ["█▄▀ ", "  ▀▀"]
  picture.write(3, 1, "ok", 1)
  expect picture.lines() == ["█▄▀ ", "  ▀o"]
}

test "what's outside doesn't wrap around" {
  var picture = Picture.new(2, 2, 0)
  picture.plot(each(-1, 2), 2, 1)
  picture.plot(0, each(-1, 4), 1)
  expect picture.lines() == ["  ", "  "]
}
