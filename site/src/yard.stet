// The courtyard that was measured, and how the design lies in it.
import storage
import ./courtyard { Courtyard, extent_of, lay_out }
import ./studio

live saved = storage.slot("kolam-courtyard", Courtyard {})

pub live courtyard = @saved.value

pub live layout = if extent_of(studio.settled) is some(extent) {
  lay_out(@courtyard, extent)
} else {
  none
}

pub fn measure(measured: Courtyard) { @saved.set(measured) }
