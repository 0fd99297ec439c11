import ./picture { Picture }

test "a barn's outline rises to its ridge" {
  outline = List.filled_by(15, x => Kind.barn.rows_at(x - 1) else 0)
  expect outline == [0, 3, 3, 4, 4, 4, 4, 4, 4, 4, 4, 4, 3, 3, 0]
}

test "every outline is just what's drawn, and leaves room to fly over" {
  kind = each(Kind.all)
  expect kind.art().all(line => line.size == kind.width())
  var picture = Picture.new(kind.width(), 10, 0)
  picture.stamp(0, 19, kind.art())
  for x in 0..kind.width() {
    blank_rows = picture.lines().find_where(line => line.char_list()[x] != ' ') else panic("a gap")
    expect kind.rows_at(x) == 10 - blank_rows and blank_rows >= 2
  }
}
