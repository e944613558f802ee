// Converts a courtyard between meters and feet.
import ./courtyard { Courtyard, Lengths }
import ./units { Hundredths, Length, Spacing, Unit }

// These two have their own numbers, so that the claims don't share a slip in Unit's.
spec fn microns(hundredths: Int, unit: Unit) -> Int {
  if unit == :meters { 10000 * hundredths } else { 3048 * hundredths }
}

spec fn tick_microns(ticks: Int, unit: Unit) -> Int {
  if unit == :meters { 5000 * ticks } else { 6350 * ticks }
}

// It goes to the nearest hundredth, with halves rounded up.
spec fn is_length_rounded(before: Length, from: Unit, after: Length, to: Unit) -> Bool {
  excess = microns(after.units, to) - microns(before.units, from)
  -microns(1, to) < 2 * excess <= microns(1, to)
}

// A blank spacing stays blank, and any other goes to the nearest tick, with halves rounded up.
spec fn is_spacing_rounded(from: Courtyard, to: Courtyard) -> Bool {
  before = from.lengths().spacing else return to.lengths().spacing is none
  after = to.lengths().spacing else return false
  excess = tick_microns(after, to.unit) - tick_microns(before, from.unit)
  -tick_microns(1, to.unit) < 2 * excess <= tick_microns(1, to.unit)
}

// Whether each length of `to` is that of `from`, rounded.
spec fn is_rounded(from: Courtyard, to: Courtyard) -> Bool {
  (before, after) = (from.lengths(), to.lengths())
  is_length_rounded(before.width, from.unit, after.width, to.unit)
    and is_length_rounded(before.depth, from.unit, after.depth, to.unit)
    and is_length_rounded(before.border, from.unit, after.border, to.unit)
    and is_spacing_rounded(from, to)
}

// The same courtyard in this unit, or none if a length would come to more than 500.
pub fn in_unit(courtyard: Courtyard, unit: Unit) -> Courtyard? {
  spec given = courtyard.lengths()
  claim (result is none) == any length in [given.width, given.depth, given.border] {
    2 * microns(length.units, courtyard.unit) >= microns(2 * 50000 + 1, unit)
  }

  claim if result is some(changed) {
    changed.unit == unit
      and (is_rounded(courtyard, changed)
        or (courtyard.converted_from == changed.lengths() and is_rounded(changed, courtyard)))
  }

  if unit == courtyard.unit { return courtyard }
  present = courtyard.lengths()

  // What's saved may have been edited, so the old lengths have to agree with these.
  if courtyard.converted_from is some(former)
      and convert_all(former, unit, courtyard.unit) == present {
    return Courtyard(former, unit: unit)
  }

  Courtyard(try convert_all(present, courtyard.unit, unit), unit: unit, converted_from: present)
}

// So however often the unit changes, the lengths only go between the same two sets of numbers.
pub proof fn comes_back_exactly(courtyard: Courtyard, unit: Unit) {
  claim if in_unit(courtyard, unit) is some(there) {
    in_unit(there, courtyard.unit) is some(back)
      and back.unit == courtyard.unit
      and back.lengths() == courtyard.lengths()
  }
}

fn convert_all(lengths: Lengths, from: Unit, to: Unit) -> Lengths? {
  Lengths {
    width: try convert(lengths.width, from, to),
    depth: try convert(lengths.depth, from, to),
    border: try convert(lengths.border, from, to),
    spacing: if lengths.spacing is some(ticks) {
      some(try convert_spacing(ticks, from, to))
    } else {
      none
    },
  }
}

fn convert(length: Length, from: Unit, to: Unit) -> Length? {
  Length.of(Hundredths.units(divide_to_nearest(length.units * from.size, to.size)))
}

fn convert_spacing(ticks: Spacing, from: Unit, to: Unit) -> Spacing? {
  Spacing.of(divide_to_nearest(Int(ticks) * from.size * to.ticks, to.size * from.ticks))
}

// Halves are rounded up.
fn divide_to_nearest(number: Int, divisor: Int) -> Int { (2 * number + divisor) / (2 * divisor) }
