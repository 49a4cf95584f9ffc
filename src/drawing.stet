// Draws cards and pictures as SVG. Lengths are in millimeters.
import markup
import ./card { Card, View }
import ./grid { Cells, Grid, Pose }
import ./inks { Palette }
import ./stack { CardIndex, Layer }

// With these, a card's two faces fit side by side on A4 or US Letter.
const frame = 8
const longest_side = 72

// Draws a card to cut out. Its back is beside its front, as it looks once the card is flipped, so
// folding between them brings each window onto itself.
pub fn cutout(piece: Card, index: CardIndex, code: Str, palette: Palette) -> Html {
  (width, height) = face_size(piece.size)
  """
    <svg class="cutout" width="{2 * width + 2}mm" height="{height + 2}mm" viewBox="-1 -1 {2 * width + 2} {height + 2}">
    <g class="front">{face(piece, index, 0, palette)}{stamp(piece.size, code)}</g>
    <g class="back" transform="translate({width} 0)">{face(piece, index, 4, palette)}{stamp(piece.size, code)}</g>
    <path class="fold" d="M{width} 0v{height}" stroke="#000" stroke-width="0.3" stroke-dasharray="2 2"/>
    <rect width="{2 * width}" height="{height}" fill="none" stroke="#000" stroke-width="0.3"/>
    </svg>

    """
}

// Draws a small copy of some cells, with no frame. The hidden ones are shaded and dotted.
pub fn thumbnail(size: Grid, view: View, hidden: Cells, palette: Palette) -> Html {
  (width, height) = (cell_side(size) * size.width, cell_side(size) * size.height)
  """
    <svg viewBox="-1 -1 {width + 2} {height + 2}">
    {cells(size, view, hidden, 0, palette)}<rect width="{width}" height="{height}" fill="none" stroke="#000" stroke-width="0.6"/>
    </svg>
    """
}

fn cell_side(size: Grid) -> Int { longest_side / max(size.width, size.height) }

fn face_size(size: Grid) -> (Int, Int) {
  (cell_side(size) * size.width + 2 * frame, cell_side(size) * size.height + 2 * frame)
}

fn face(piece: Card, index: CardIndex, unturned: Pose, palette: Palette) -> Html {
  (width, height) = face_size(piece.size)
  (center_x, center_y) = (F64(width) / 2.0, F64(height) / 2.0)
  var labels = List<Html>()
  for quarters in 0..4 {
    layer = Layer { card: index, pose: grid.turned(unturned, quarters) }
    if not piece.size.allows(layer.pose) { continue }

    // It's drawn turned back, so that turning the card clockwise brings it upright at the top.
    labels.push("""
      <text x="{center_x}" y="5.5" font-size="4.5" text-anchor="middle" transform="rotate({-90 * quarters} {center_x} {center_y})">{layer.label()}</text>

      """)
  }

  """
    <rect width="{width}" height="{height}" fill="#d9d4c7"/>
    {cells(piece.size, piece.view(unturned), 0, frame, palette)}{labels}
    """
}

// Writes the deck's code on the frame, near a corner. Only a longer edge is sure to have room for
// it beside a label, so on a tall card it runs up the left.
fn stamp(size: Grid, code: Str) -> Html {
  degrees = if size.height > size.width { -90 } else { 0 }
  pivot = F64(face_size(size).1) / 2.0
  """
    <text class="code" x="{frame}" y="5.5" font-size="4" font-family="monospace" transform="rotate({degrees} {pivot} {pivot})">{code}</text>

    """
}

// A window is gray and crossed out, so that it can't be taken for a white cell.
fn cells(size: Grid, view: View, hidden: Cells, margin: Int, palette: Palette) -> List<Html> {
  side = cell_side(size)
  var shapes = List<Html>()
  grid.each_bit(size.cells(), cell => {
    (x, y) = (margin + side * (cell % 8), margin + side * (cell / 8))
    is_solid = grid.has(view.solid, cell)
    color = view.paint.color(cell)
    (kind, ink) = if is_solid { ("cell", palette.ink(color)) } else { ("window", "#eeeeee") }
    shapes.push("""
      <rect class="{kind}" x="{x}" y="{y}" width="{side}" height="{side}" fill="{ink}" stroke="#777" stroke-width="0.15"/>

      """)
    if grid.has(hidden, cell) {
      shapes.push("""
        <rect x="{x}" y="{y}" width="{side}" height="{side}" fill="#aaaaaa" fill-opacity="0.8"/>

        """)
      shapes.push(dot(x, y, side))
    }

    if not is_solid {
      shapes.push("""
        <path d="M{x} {y}l{side} {side}m0 {-side}l{-side} {side}" stroke="#777" stroke-width="0.25"/>

        """)
    }
  })

  shapes
}

// Marks a square. It's black with a white ring, so that it shows on any ink.
fn dot(x: Int, y: Int, side: Int) -> Html {
  length = F64(side)
  """
    <circle cx="{F64(x) + length / 2.0}" cy="{F64(y) + length / 2.0}" r="{length / 4.0}" fill="#000" stroke="#fff" stroke-width="{length / 10.0}"/>

    """
}
