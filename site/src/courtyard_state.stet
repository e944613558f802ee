// The page's saved courtyard, the entries that were refused, and how the design lies in it.
import storage
import widgets/toasts
import ./conversion { in_unit }
import ./courtyard { Courtyard }
import ./entries { Entry, Field }
import ./fill { fill }
import ./layout { place_dots, spacing_passed_over }
import ./studio
import ./units { Unit }

live saved = storage.slot("kolam-courtyard", Courtyard {})

pub live courtyard = @saved.value

pub live layout = place_dots(studio.settled, @courtyard)
pub live too_wide = spacing_passed_over(studio.settled, @courtyard)

// These are kept here since a field goes with its screen.
pub var refused = Map<Field, Entry>()

task forget_refused {
  restart on @courtyard.unit

  @refused.clear()
}

pub fn entry_for(field: Field) -> Entry { @refused.get(field) else field.entry(@courtyard) }

pub fn enter(field: Field, entry: Entry) {
  unit = @courtyard.unit
  if field.read(entry, unit, @courtyard) is none {
    @refused[field] = entry
    return
  }

  // It's read again into the newest courtyard, which keeps what another tab has just entered.
  @saved.change(it => if field.read(entry, unit, it) is some(lengths) { it.measure(lengths) })
  _ = @refused.swap_remove(field)
}

pub fn choose_unit(unit: Unit) {
  match in_unit(@courtyard, unit) {
    some(converted) => @saved.set(converted)
    none => toasts.show(
      "A length would come to more than 500 {unit.symbol}, so the courtyard stays in {@courtyard.unit.name}.",
      kind: :warning,
    )
  }
}

pub fn fill_courtyard() {
  if Field.all.first_where(field => @refused.has(field)) is some(field) {
    return decline(
      "The entry for the {field.name} was refused. Correct it, and then fill the courtyard."
    )
  }

  filling = fill(@courtyard) catch refusal {
    return decline(match refusal {
      :no_spacing => "Enter a spacing to fill the courtyard at."
      :too_little_room => "At this spacing, there isn’t room for 3 dots each way inside the border."
    })
  }

  studio.replace_with(filling.design)
  if filling.has_room_left {
    toasts.show("A grid stops at 25 dots each way, so some room is left over.")
  }
}

fn decline(reason: Text) { toasts.show(reason, kind: :warning) }
