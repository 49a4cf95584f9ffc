// Reads the target pictures. Each is a line with its name, a colon and any demand, and then
// its rows.
import ./demand { Demand }
import ./grid { Grid, Side }
import ./paint { Color, Paint }
import ./stack { CardCount, max_cards }

pub data Picture { name: Text, paint: Paint, demand: Demand = Demand {} }

// The pictures that one deck has to show.
pub data Gallery { size: Grid, pictures: List<Picture> } where pictures.size > 0

// Says whether there are enough cards for every grade that's demanded.
pub fn Gallery.fits_on(self, cards: CardCount) -> Bool {
  @pictures.all(picture => picture.demand.fits_on(cards))
}

pub table Problem | message: LogLine {
  no_pictures     | "there are no pictures"
  no_name         | "a picture begins with its name and a colon, as in `Boat:`"
  hidden_name     | "a name can't begin with #, and a comment above a row can't end as a name does, with a colon and any demand"
  split_rows      | "a name can't begin with #, and a comment between two rows can't contain a colon; remove the # to begin a picture, or else remove the comment's colons"
  repeated_name   | "an earlier picture has this name"
  unknown_color   | "a cell is one of R O Y G B P K, or a period for white"
  ragged          | "this row isn't as long as the picture's first"
  bad_size        | "a picture has 2 to 8 rows and 2 to 8 columns"
  different_size  | "this picture isn't the same size as the first"
  bad_demand      | "after the colon, write one of easy, medium, hard or expert, or unique, or a grade and unique"
  demand_in_name  | "a demand here would be part of the name; put it all after the last colon, as in `Duck: expert unique`, or reword the name"
  too_few_cards   | "this grade needs more --cards: 3 for medium, 4 for hard and 5 for expert"
  other_grade     | "this picture shares its stack with an earlier one, which demands another grade"
}

pub data ParseError { line_number: Int, problem: Problem }

type Line { number: Int, text: Str }
type Drawing { name: Line, demand: Demand, rows: List<List<Color>> }

// Each picture comes back with the demands of all those that share its stack.
pub fn parse(text: Str, most_cards: CardCount = max_cards) -> Gallery {
  drawings = split_drawings(text)
  first = drawings.first() else fail ParseError { line_number: 1, problem: :no_pictures }
  size = first.measure()
  var pictures = List<Picture>(), names = Set<Text>()
  for drawing in drawings {
    if drawing.measure() != size { fail drawing.name.error(:different_size) }
    if names.has(drawing.name.text) { fail drawing.name.error(:repeated_name) }
    if not drawing.demand.fits_on(most_cards) { fail drawing.name.error(:too_few_cards) }
    names.add(drawing.name.text)
    pictures.push(Picture { name: drawing.name.text, paint: drawing.paint() })
  }

  (originals, sources) = merge_turned_copies(Gallery { size, pictures })
  var demands = List.filled(originals.pictures.size, Demand {})
  for i, drawing in drawings { drawing.add_demand_to(edit demands[sources[i].original]) }
  for i, source in sources { pictures[i].demand = demands[source.original] }
  Gallery { size, pictures }
}

fn Drawing.add_demand_to(self, edit pooled: Demand) {
  if @demand.is_unique { pooled.is_unique = true }
  grade = @demand.grade else return
  if pooled.grade is some(earlier) and earlier != grade { fail @name.error(:other_grade) }
  pooled.grade = grade
}

fn split_drawings(text: Str) -> List<Drawing> {
  // If a comment may be meant as a name, the rows under it may not belong to the picture above it.
  var drawings = List<Drawing>(), error_if_row_follows: ParseError? = none
  for index, untrimmed in text.trim_prefix("\u{feff}").lines() {
    line = Line { number: index + 1, text: untrimmed.trim() }
    if line.text.is_empty() { continue }
    (name, after_colon) = line.text.cut_last(':')
    if line.text.starts_with("#") {
      words = after_colon else continue
      is_after_row = drawings.last() is some(drawing) and not drawing.rows.is_empty()

      // Of several comments, one that ends as a name does is the likeliest to be the mistake.
      if demand.parse(words) is not none or (is_after_row and error_if_row_follows is none) {
        error_if_row_follows = line.error(if is_after_row { :split_rows } else { :hidden_name })
      }
    } else if after_colon is some(words) {
      if name.is_blank() { fail line.error(:no_name) }
      if name.split(':').list()[1..].any(demand.resembles_one) { fail line.error(:demand_in_name) }
      wanted = demand.parse(words) else fail line.error(:bad_demand)
      drawings.push(Drawing { name: Line { ..line, text: name.trim() }, demand: wanted, rows: [] })
      error_if_row_follows = none
    } else {
      if error_if_row_follows is some(error) { fail error }
      edit drawing = drawings.last() else fail line.error(:no_name)
      drawing.add_row(line)
    }
  }

  drawings
}

fn Drawing.add_row(edit self, line: Line) {
  row = line.text.bytes.map(letter => paint.color_for(letter) else fail line.error(:unknown_color))
  if @rows.first() is some(first) and first.size != row.size { fail line.error(:ragged) }
  @rows.push(row)
}

fn Drawing.measure(self) -> Grid {
  height = Side.of(@rows.size) else fail @name.error(:bad_size)
  width = Side.of(@rows[0].size) else fail @name.error(:bad_size)
  Grid { width, height }
}

fn Drawing.paint(self) -> Paint {
  var painted = Paint {}
  for row, colors in @rows {
    for column, color in colors { painted.set(grid.cell_at(row, column), color) }
  }

  painted
}

fn Line.error(self, problem: Problem) -> ParseError { ParseError { line_number: @number, problem } }

pub data Source { original: Size, quarters: Size }

// If one picture is another one turned, as with arrows, each one's stack would be a rival for the
// other. So they share a plan. Returns the pictures that need a plan, and each picture's source.
pub fn merge_turned_copies(gallery: Gallery) -> (Gallery, List<Source>) {
  var originals = List<Picture>(), known = Map<Paint, Source>(), sources = List<Source>()
  for picture in gallery.pictures {
    if not known.has(picture.paint) {
      for quarters in reverse 0..4 {
        if not gallery.size.allows(quarters) { continue }
        turned = picture.paint.placed(gallery.size, quarters)
        known[turned] = Source { original: originals.size, quarters }
      }

      originals.push(picture)
    }

    sources.push(known.get(picture.paint) else panic("a picture has no source"))
  }

  (Gallery { size: gallery.size, pictures: originals }, sources)
}
