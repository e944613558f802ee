// A courtyard's measurements, as they're saved.
import format { Flat }
import json { Json }
import ./units { Length, Spacing, Unit, is_spacing }

// `border` is the strip that's left clear along each edge, for people to walk on. With no
// `spacing`, the widest that fits is used.
pub data Lengths {
  width: Length = 4,
  depth: Length = 3.5,
  border: Length = 0.3,
  spacing: Spacing? = none,
}

pub Lengths is Json

// `measured` is Flat since its lengths have always been saved beside the unit. `converted_from` has
// the lengths in the other unit, if these were converted from them.
pub data Courtyard {
  unit: Unit = :meters,
  measured: Flat<Lengths> = Flat(Lengths {}),
  converted_from: Lengths? = none,
} where measured.value.spacing is not some(ticks) or is_spacing(unit, ticks)

pub Courtyard is Json

pub fn Courtyard.new(
  lengths: Lengths,
  unit: Unit = :meters,
  converted_from: Lengths? = none,
) -> Courtyard {
  Courtyard { unit, measured: Flat(lengths), converted_from }
}

pub fn Courtyard.lengths(self) -> Lengths { @measured.value }

// Once any length has changed, the next change of unit converts them all afresh.
pub fn Courtyard.measure(edit self, lengths: Lengths) {
  if lengths != @lengths() { self = Courtyard(lengths, unit: @unit) }
}

// The whole ticks between the borders of one side.
pub fn Courtyard.room(self, side: Length) -> Int {
  max(0, side.units - 2 * @lengths().border.units) * @unit.ticks / 100
}
