// The page's saved courtyard, the entries that were refused, and how the design lies in it.
import editing { Draft }
import storage
import widgets/toasts
import ./conversion { in_unit }
import ./courtyard { Courtyard, Dimension }
import ./fill { fill }
import ./layout { place_dots, spacing_passed_over }
import ./studio
import ./units { Hundredths, Length, Unit }

pub type Field = length(Dimension) | spacing

pub const fields: List<Field> = [:length(:width), :length(:depth), :length(:border), :spacing]

pub fn Field.noun(self) -> Str {
  if self is :length(dimension) { dimension.name } else { "spacing" }
}

// What a field holds, which needn't be a number.
pub type Entry = Draft<Hundredths>

live saved = storage.slot("kolam-courtyard", Courtyard {})

pub live courtyard = @saved.value

pub live layout = place_dots(studio.settled, @courtyard)
pub live too_wide = spacing_passed_over(studio.settled, @courtyard)

// These are kept here since a field goes with its screen.
pub var refused = Map<Field, Entry>()

task forget_refused {
  restart on @courtyard.unit

  @refused.clear()
}

pub fn entry_for(field: Field) -> Entry {
  if @refused.get(field) is some(entry) { return entry }
  if field is :length(dimension) { return Entry.of(@courtyard.length(dimension)) }
  var written = Entry.blank()
  if @courtyard.spacing is some(ticks) {
    editing.enter(edit written, @courtyard.unit.write_spacing(ticks))
  }

  written
}

pub fn enter(field: Field, entry: Entry) {
  is_taken = match field {
    :length(dimension) => take_length(dimension, entry)
    :spacing => take_spacing(entry)
  }

  if is_taken { _ = @refused.swap_remove(field) } else { @refused[field] = entry }
}

fn take_length(dimension: Dimension, entry: Entry) -> Bool {
  length = Length.of(entry.value() else return false) else return false
  @saved.change(it => it.measure(dimension, length))
  true
}

fn take_spacing(entry: Entry) -> Bool {
  unit = @courtyard.unit
  spacing = if entry.value() is some(number) { unit.read_spacing(number) } else { none }
  if spacing is none and not entry.text().is_blank() { return false }

  // Another tab may just have changed the unit, in which these ticks would be another length.
  @saved.change(it => if it.unit == unit { it.choose_spacing(spacing) })
  true
}

pub fn choose_unit(unit: Unit) {
  match in_unit(@courtyard, unit) {
    some(converted) => @saved.set(converted)
    none => toasts.show(
      "A length would come to more than 500 {unit.symbol}, so the courtyard stays in {@courtyard.unit.name}.",
      kind: :warning,
    )
  }
}

pub fn fill_courtyard() {
  if fields.first_where(field => @refused.has(field)) is some(field) {
    return decline(
      "The entry for the {field.noun()} was refused. Correct it, and then fill the courtyard."
    )
  }

  filling = fill(@courtyard) catch refusal {
    return decline(match refusal {
      :no_spacing => "Enter a spacing to fill the courtyard at."
      :too_little_room => "At this spacing, there isn’t room for 3 dots each way inside the border."
    })
  }

  studio.replace_with(filling.design)
  if filling.has_room_left {
    toasts.show("A grid stops at 25 dots each way, so some room is left over.")
  }
}

fn decline(reason: Text) { toasts.show(reason, kind: :warning) }
