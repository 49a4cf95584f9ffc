// Reads the target pictures. Each is a line with its name and a colon, and then its rows.
import ./demand { Demand }
import ./grid { Grid, Side }
import ./paint { Color, Paint }

pub data Picture { name: Text, paint: Paint, demand: Demand = Demand {} }

// The pictures that one deck has to show.
pub data Gallery { size: Grid, pictures: List<Picture> } where pictures.size > 0

pub table Problem | message: LogLine {
  no_pictures     | "there are no pictures"
  no_name         | "a picture begins with its name and a colon, as in `Boat:`"
  hidden_name     | "a name can't begin with #, and a comment above a row can't end with a colon"
  repeated_name   | "an earlier picture has this name"
  unknown_color   | "a cell is one of R O Y G B P K, or a period for white"
  ragged          | "this row isn't as long as the picture's first"
  bad_size        | "a picture has 2 to 8 rows and 2 to 8 columns"
  different_size  | "this picture isn't the same size as the first"
}

pub data ParseError { line_number: Int, problem: Problem }

type Line { number: Int, text: Str }
type Drawing { name: Line, rows: List<List<Color>> }

pub fn parse(text: Str) -> Gallery {
  drawings = split_drawings(text)
  first = drawings.first() else fail ParseError { line_number: 1, problem: :no_pictures }
  size = first.measure()
  var pictures = List<Picture>(), names = Set<Text>()
  for drawing in drawings {
    if drawing.measure() != size { fail drawing.name.error(:different_size) }
    if names.has(drawing.name.text) { fail drawing.name.error(:repeated_name) }
    names.add(drawing.name.text)
    pictures.push(Picture { name: drawing.name.text, paint: drawing.paint() })
  }

  Gallery { size, pictures }
}

fn split_drawings(text: Str) -> List<Drawing> {
  // If a comment looks like a name, the rows under it may not belong to the picture above it.
  var drawings = List<Drawing>(), hidden_name: Line? = none
  for index, untrimmed in text.trim_prefix("\u{feff}").lines() {
    line = Line { number: index + 1, text: untrimmed.trim() }
    if line.text.is_empty() { continue }
    if line.text.starts_with("#") {
      if line.text.ends_with(":") { hidden_name = line }
    } else if line.text.strip_suffix(":") is some(name) {
      if name.is_blank() { fail line.error(:no_name) }
      drawings.push(Drawing { name: Line { ..line, text: name.trim() }, rows: [] })
      hidden_name = none
    } else {
      if hidden_name is some(comment) { fail comment.error(:hidden_name) }
      edit drawing = drawings.last() else fail line.error(:no_name)
      drawing.add_row(line)
    }
  }

  drawings
}

fn Drawing.add_row(edit self, line: Line) {
  row = line.text.bytes.map(letter => color_for(letter) else fail line.error(:unknown_color))
  if @rows.first() is some(first) and first.size != row.size { fail line.error(:ragged) }
  @rows.push(row)
}

fn color_for(letter: u8) -> Color? { Color.all.first_where(color => color.letter == letter) }

fn Drawing.measure(self) -> Grid {
  height = Side.of(@rows.size) else fail @name.error(:bad_size)
  width = Side.of(@rows[0].size) else fail @name.error(:bad_size)
  Grid { width, height }
}

fn Drawing.paint(self) -> Paint {
  var painted = Paint {}
  for row, colors in @rows {
    for column, color in colors { painted.set(grid.cell_at(row, column), color) }
  }

  painted
}

fn Line.error(self, problem: Problem) -> ParseError { ParseError { line_number: @number, problem } }
