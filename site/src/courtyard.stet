// A courtyard's measurements, as they're saved.
import json { Json }
import ./units { Length, Spacing, Unit, is_spacing }

pub data Lengths { width: Length, depth: Length, border: Length, spacing: Spacing? = none }

pub Lengths is Json

// `border` is the strip that's left clear along each edge, for people to walk on. With no
// `spacing`, the widest that fits is used. `converted_from` has the lengths in the other unit, if
// these were converted from them.
pub data Courtyard {
  unit: Unit = :meters,
  width: Length = 4,
  depth: Length = 3.5,
  border: Length = 0.3,
  spacing: Spacing? = none,
  converted_from: Lengths? = none,
} where spacing is not some(ticks) or is_spacing(unit, ticks)

pub Courtyard is Json

pub table Dimension | label: Str {
  width             | "Width"
  depth             | "Depth"
  border            | "Border"
}

pub fn Courtyard.length(self, dimension: Dimension) -> Length {
  match dimension {
    :width => @width
    :depth => @depth
    :border => @border
  }
}

pub fn Courtyard.measure(edit self, dimension: Dimension, length: Length) {
  if length != @length(dimension) { @converted_from = none }
  match dimension {
    :width => @width = length
    :depth => @depth = length
    :border => @border = length
  }
}

pub fn Courtyard.choose_spacing(edit self, spacing: Spacing?) {
  if spacing != @spacing { @converted_from = none }
  @spacing = spacing
}

// The whole ticks between the borders of one side.
pub fn Courtyard.room(self, side: Length) -> Int {
  max(0, side.units - 2 * @border.units) * @unit.ticks / 100
}
