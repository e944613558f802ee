// Meters and feet. A courtyard's sides are kept in hundredths of the unit. Places on the ground are
// counted in ticks, the finest marks that anyone would read off a tape: half a centimeter, or a
// quarter of an inch.
import json { Json }

// `size` is in tenths of a millimeter. A spacing is entered in the small unit.
pub table Unit | label: Str | symbol: Str | size: Int | ticks: Int | small_symbol: Str
    | small_ticks: Int {
  meters | "Meters" | "m"  | 10000 | 200 | "cm" | 2
  feet   | "Feet"   | "ft" | 3048  | 48  | "in" | 4
}

pub Unit is Json

pub fn Unit.in_meters(self) -> F64 { F64(@size) / F64(Unit.meters.size) }

pub type Hundredths = Decimal(2)
pub type Length = Hundredths where 0 <= it <= 500

// A spacing that someone has chosen, in ticks. It's 5 to 254 cm, or 2 to 100 in.
pub type Spacing = Int where 8 <= it <= 508

pub table is_spacing(unit: Unit, ticks: Int) -> Bool {
  :meters | 10..=508 => true
  :feet   | 8..=400  => true
  _       | _        => false
}

// The spacing that's this many centimeters or inches, or none if that can't be chosen.
pub fn Unit.read_spacing(self, number: Hundredths) -> Spacing? {
  claim (result is not none) == match self {
    :meters => 500 <= number.units <= 25400 and number.units % 50 == 0
    :feet => 200 <= number.units <= 10000 and number.units % 25 == 0
  }

  claim if result is some(ticks) { 100 * ticks == number.units * @small_ticks }

  per_tick = 100 / @small_ticks
  ticks = number.units / per_tick
  if number.units % per_tick == 0 and is_spacing(self, ticks) { Spacing(ticks) } else { none }
}

// A spacing as someone would enter it, such as "20" or "7.75".
pub fn Unit.write_spacing(self, ticks: Spacing) -> Text { "{F64(ticks) / F64(@small_ticks)}" }

// A number of ticks as it's read off a tape, such as "37.5 cm" or "2 ft 3¼ in".
pub fn Unit.show(self, ticks: Int) -> Text {
  match self {
    :meters => "{ticks / 2}{if ticks % 2 == 1 { ".5" } else { "" }} cm"
    :feet => feet_and_inches(ticks)
  }
}

fn feet_and_inches(quarters: Int) -> Text {
  (feet, inches) = (quarters / 48, quarters % 48 / 4)
  fraction = ["", "¼", "½", "¾"][quarters % 4]
  rest = if inches == 0 and fraction != "" { "{fraction} in" } else { "{inches}{fraction} in" }
  if feet == 0 { return rest }
  if quarters % 48 == 0 { "{feet} ft" } else { "{feet} ft {rest}" }
}
