test "every length converts as floating point says, and comes back exactly" {
  for (from, to) in [(Unit.meters, Unit.feet), (:feet, :meters)] {
    for hundredths in 0..=50000 {
      courtyard = Courtyard { unit: from, depth: Length(Hundredths.units(hundredths)) }

      // The nudge keeps an exact half from being rounded down.
      wanted = (F64(hundredths) * from.in_meters / to.in_meters + 0.000001).round()
      there = in_unit(courtyard, to) else {
        expect wanted > 50000.0
        continue
      }

      expect F64(there.depth.units) == wanted and in_unit(there, from) == courtyard
    }
  }
}

test "old lengths that don't agree with the present ones are ignored" {
  edited = Courtyard { converted_from: Lengths { width: 12, depth: 10, border: 1 } }
  expect in_unit(edited, :feet) == in_unit(Courtyard {}, :feet)
}
