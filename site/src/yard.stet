// The courtyard that was measured, and how the design lies in it.
import storage
import ./courtyard { Courtyard, place_dots }
import ./studio

live saved = storage.slot("kolam-courtyard", Courtyard {})

pub live courtyard = @saved.value

pub live layout = place_dots(studio.settled, @courtyard)

pub fn measure(measured: Courtyard) { @saved.set(measured) }
