// The courtyard that was measured, the entries that were refused, and how the design lies in it.
import editing { Draft }
import storage
import widgets/toasts
import ./conversion { in_unit }
import ./courtyard { Courtyard, Dimension, Hundredths, Length, Unit, place_dots }
import ./studio

// What a field holds, which needn't be a number.
pub type Entry = Draft<Hundredths>

live saved = storage.slot("kolam-courtyard", Courtyard {})

pub live courtyard = @saved.value

pub live layout = place_dots(studio.settled, @courtyard)

// These are kept here since a field goes with its screen.
pub var refused = Map<Dimension, Entry>()

task forget_refused {
  restart on @courtyard.unit

  @refused.clear()
}

pub fn entry_for(dimension: Dimension) -> Entry {
  @refused.get(dimension) else Entry.of(@courtyard.length(dimension))
}

pub fn enter(dimension: Dimension, entry: Entry) {
  if entry.value() is some(number) and Length.of(number) is some(length) {
    _ = @refused.swap_remove(dimension)
    @saved.change(it => it.measure(dimension, length))
  } else {
    @refused[dimension] = entry
  }
}

pub fn choose_unit(unit: Unit) {
  match in_unit(@courtyard, unit) {
    some(converted) => @saved.set(converted)
    none => toasts.show(
      "A length would come to more than 500 {unit.symbol}, so the courtyard stays in {@courtyard.unit.name}.",
      kind: :warning,
    )
  }
}
