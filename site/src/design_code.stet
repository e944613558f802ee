// Writes a design as a short text, for the browser's storage and for links. It has the size, the
// symmetry, and then two bits for each spot in reading order, as in "3.mirror.AAAAAQAAAA". An
// oblong grid's size is its columns and its rows, as in "5x3".
import codec
import ./design { Design, Grid, GridSize, Mark }
import ./symmetry { Symmetry }

pub fn encode(design: Design) -> Text {
  spots = design.spots()
  var bytes = List.filled(spots.size.ceil_div(4), u8(0))
  for i, spot in spots { bytes[i / 4] |= u8(Int(design.mark(spot)) << (i % 4 * 2)) }
  Grid { columns, rows } = design.grid
  size = if columns == rows { "{columns}" } else { "{columns}x{rows}" }
  "{size}.{design.symmetry.name}.{codec.base64_url(bytes)}"
}

// Gives none for any text that `encode` wouldn't write, such as one that was cut short.
pub fn decode(code: Str) -> Design? {
  [size, name, packed] = code.split('.').list() else return none
  bytes = try codec.from_base64(packed)
  (columns, rows) = size.cut('x')
  grid = Grid { columns: try read_size(columns), rows: try read_size(rows else columns) }
  symmetry = try Symmetry.from_name(name)
  if not grid.allows(symmetry) { return none }
  var design = Design(grid, symmetry)
  spots = design.spots()

  // The dots go first, since a barrier needs a dot on each side.
  for mark in [Mark.dot, :wall, :bridge] {
    for i, spot in spots {
      if (Int(try bytes.get(i / 4)) >> (i % 4 * 2)) & 3 == Int(mark) { design.paint(spot, mark) }
    }
  }

  if encode(design) == code { design } else { none }
}

fn read_size(text: Str) -> GridSize? { GridSize.of(try text.to_int()) }
