// Reads the target pictures. Each is a line with its name, a colon and any demand, and then
// its rows.
import ./demand { Demand }
import ./grid { Grid, Side }
import ./paint { Color, Paint }
import ./stack { CardCount, max_cards }

pub data Picture { name: Text, paint: Paint, demand: Demand = Demand {} }

// The pictures that one deck has to show.
pub data Gallery { size: Grid, pictures: List<Picture> } where pictures.size > 0

// Says whether there are enough cards for every grade that's demanded.
pub fn Gallery.fits_on(self, cards: CardCount) -> Bool {
  @pictures.all(picture => picture.demand.fits_on(cards))
}

pub table Problem | message: LogLine {
  no_pictures     | "there are no pictures"
  no_name         | "a picture begins with its name and a colon, as in `Boat:`"
  hidden_name     | "a name can't begin with #, and a comment above a row can't end as a name does, with a colon and any demand"
  split_rows      | "a name can't begin with #, and a comment between two rows can't contain a colon; remove the # to begin a picture, or else remove the comment's colons"
  repeated_name   | "an earlier picture has this name"
  unknown_color   | "a cell is one of R O Y G B P K, or a period for white"
  ragged          | "this row isn't as long as the picture's first"
  bad_size        | "a picture has 2 to 8 rows and 2 to 8 columns"
  different_size  | "this picture isn't the same size as the first"
  bad_demand      | "after the colon, write one of easy, medium, hard or expert, or unique, or a grade and unique"
  demand_in_name  | "a demand here would be part of the name; put it all after the last colon, as in `Duck: expert unique`, or reword the name"
  too_few_cards   | "this grade needs more --cards: 3 for medium, 4 for hard and 5 for expert"
  other_grade     | "this picture shares its stack with an earlier one, which demands another grade"
}

pub data ParseError { line_number: Int, problem: Problem }

type Line { number: Int, text: Str }

// One picture's part of the file, as it's written.
type Section { name: Line, demand: Demand, rows: List<List<Color>> = [] }

// Each picture comes back with the demands of all those that share its stack.
pub fn parse(text: Str, most_cards: CardCount = max_cards) -> Gallery {
  sections = read_sections(text)
  first = sections.first() else fail ParseError { line_number: 1, problem: :no_pictures }
  size = first.measure()
  var names = Set<Text>()
  for section in sections {
    if section.measure() != size { fail section.name.error(:different_size) }
    if names.has(section.name.text) { fail section.name.error(:repeated_name) }
    if not section.demand.fits_on(most_cards) { fail section.name.error(:too_few_cards) }
    names.add(section.name.text)
  }

  paints = sections.map(section => section.paint())
  demands = shared_demands(sections, sources_of(size, paints))
  pictures = List.filled_by(sections.size, i => {
    Picture { name: sections[i].name.text, paint: paints[i], demand: demands[i] }
  })

  Gallery { size, pictures }
}

// Returns, for each section, all that's demanded by those that have the same original.
fn shared_demands(sections: [Section], sources: [Source]) -> List<Demand> {
  var by_original = List.filled(sections.size, Demand {})
  for i, section in sections {
    edit pooled = by_original[sources[i].original]
    pooled = pooled.combined(section.demand) else fail section.name.error(:other_grade)
  }

  sources.map(source => by_original[source.original])
}

fn read_sections(text: Str) -> List<Section> {
  var sections = List<Section>()
  var comments = List<Line>()  // those since the last name or row
  for index, untrimmed in text.trim_prefix("\u{feff}").lines() {
    line = Line { number: index + 1, text: untrimmed.trim() }
    if line.text.is_empty() { continue }
    if line.text.starts_with("#") {
      comments.push(line)
      continue
    }

    if line.text.cut_last(':') is (name, some(words)) {
      sections.push(Section.new(Line { ..line, text: name.trim() }, words))
    } else {
      is_between_rows = sections.last() is some(above) and not above.rows.is_empty()
      check_comments_above_row(comments, is_between_rows)
      edit section = sections.last() else fail line.error(:no_name)
      section.add_row(line)
    }

    comments.clear()
  }

  sections
}

// Refuses a comment that may be meant as a name, since the row under it would silently join the
// picture above.
fn check_comments_above_row(comments: [Line], is_between_rows: Bool) {
  if is_between_rows {
    if comments.any(has_colon) { fail likeliest_name(comments).error(:split_rows) }
  } else {
    if comments.any(ends_as_name) { fail likeliest_name(comments).error(:hidden_name) }
  }
}

// Chooses which of several comments to blame.
fn likeliest_name(comments: [Line]) -> Line {
  comments.last_where(ends_as_name)
    else comments.first_where(has_colon)
    else panic("no comment has a colon")
}

fn has_colon(line: Line) -> Bool { line.text.has(':') }

// A name's line ends with a colon, or with a colon and a demand.
fn ends_as_name(line: Line) -> Bool {
  line.text.cut_last(':') is (_, some(words)) and demand.parse(words) is not none
}

// `words` is what follows the name's last colon.
fn Section.new(name: Line, words: Str) -> Section {
  if name.text.is_blank() { fail name.error(:no_name) }
  if name.text.split(':').list()[1..].any(demand.resembles_one) { fail name.error(:demand_in_name) }
  wanted = demand.parse(words) else fail name.error(:bad_demand)
  Section { name, demand: wanted }
}

fn Section.add_row(edit self, line: Line) {
  row = line.text.bytes.map(letter => paint.color_for(letter) else fail line.error(:unknown_color))
  if @rows.first() is some(first) and first.size != row.size { fail line.error(:ragged) }
  @rows.push(row)
}

fn Section.measure(self) -> Grid {
  height = Side.of(@rows.size) else fail @name.error(:bad_size)
  width = Side.of(@rows[0].size) else fail @name.error(:bad_size)
  Grid { width, height }
}

fn Section.paint(self) -> Paint {
  var painted = Paint {}
  for row, colors in @rows {
    for column, color in colors { painted.set(grid.cell_at(row, column), color) }
  }

  painted
}

fn Line.error(self, problem: Problem) -> ParseError { ParseError { line_number: @number, problem } }

// A picture is one of the originals, after some quarter turns. The originals are numbered in order.
pub data Source { original: Size, quarters: Size }

// If one picture is another one turned, as with arrows, each one's stack would be a rival for the
// other. So they share a plan. Returns the pictures that need a plan, and each picture's source.
pub fn merge_turned_copies(gallery: Gallery) -> (Gallery, List<Source>) {
  sources = sources_of(gallery.size, gallery.pictures.map(picture => picture.paint))
  var originals = List<Picture>()
  for i, source in sources {
    if source.original == originals.size { originals.push(gallery.pictures[i]) }
  }

  (Gallery { size: gallery.size, pictures: originals }, sources)
}

// A picture is an original unless it's a turn of an earlier one.
fn sources_of(size: Grid, paints: [Paint]) -> List<Source> {
  var known = Map<Paint, Source>(), sources = List<Source>(), original_count = 0
  for painted in paints {
    if not known.has(painted) {
      for quarters in reverse 0..4 {
        if not size.allows(quarters) { continue }
        known[painted.placed(size, quarters)] = Source { original: original_count, quarters }
      }

      original_count += 1
    }

    sources.push(known.get(painted) else panic("a picture has no source"))
  }

  sources
}
