// The courtyard's four fields: what each shows, and which entries it takes.
import editing { Draft }
import ./courtyard { Courtyard, Lengths }
import ./layout { Layout }
import ./units { Hundredths, Length, Spacing, Unit }

pub table Field | label: Str | placeholder: Str? {
  width         | "Width"    | none
  depth         | "Depth"    | none
  border        | "Border"   | none
  spacing       | "Spacing"  | "Widest that fits"
}

// What a field holds, which needn't be a number.
pub type Entry = Draft<Hundredths>

pub fn Field.symbol(self, unit: Unit) -> Str {
  match self {
    :width | :depth | :border => unit.symbol
    :spacing => unit.small_symbol
  }
}

// What a field holds for this courtyard, before anything is typed in it.
pub fn Field.entry(self, courtyard: Courtyard) -> Entry {
  lengths = courtyard.lengths()
  match self {
    :width => Entry.of(lengths.width)
    :depth => Entry.of(lengths.depth)
    :border => Entry.of(lengths.border)
    :spacing => spacing_entry(lengths.spacing, courtyard.unit)
  }
}

fn spacing_entry(spacing: Spacing?, unit: Unit) -> Entry {
  var written = Entry.blank()
  if spacing is some(ticks) { editing.enter(edit written, unit.write_spacing(ticks)) }
  written
}

// The courtyard's lengths with an entry that was typed in this unit, or none if it's refused.
pub fn Field.read(self, entry: Entry, unit: Unit, courtyard: Courtyard) -> Lengths? {
  var lengths = courtyard.lengths()
  match self {
    :width => lengths.width = try read_length(entry)
    :depth => lengths.depth = try read_length(entry)
    :border => lengths.border = try read_length(entry)
    :spacing => {
      spacing = if entry.value() is some(number) { unit.read_spacing(number) } else { none }
      if spacing is none and not entry.text().is_blank() { return none }

      // Another tab may just have changed the unit, in which these ticks would be another length.
      if courtyard.unit == unit { lengths.spacing = spacing }
    }
  }

  lengths
}

fn read_length(entry: Entry) -> Length? { Length.of(try entry.value()) }

pub fn Field.explain_refusal(self, entry: Entry, unit: Unit) -> Text {
  match self {
    :spacing => {
      range = if unit == :meters { "5 to 254 cm, in halves" } else { "2 to 100 in, in quarters" }
      "Enter a plain number from {range}, or leave it blank."
    }
    _ if entry.text().is_blank() => "This is required."
    _ if entry.value() is none =>
      "Enter a plain number such as 1.50, with at most 2 decimal places."
    else => "Enter a length from 0 to 500."
  }
}

// The length that the sheet uses while this field's entry is refused.
pub fn Field.length_used(self, courtyard: Courtyard, layout: Layout?) -> Text {
  (lengths, unit) = (courtyard.lengths(), courtyard.unit)
  match self {
    :width => "{lengths.width} {unit.symbol}"
    :depth => "{lengths.depth} {unit.symbol}"
    :border => "{lengths.border} {unit.symbol}"
    :spacing => layout.map(placed => unit.show(placed.spacing)) else "none"
  }
}
