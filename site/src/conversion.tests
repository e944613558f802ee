// The model has its own numbers, so that it doesn't share a slip in Unit's.
table meters_in(unit: Unit) -> F64 {
  :meters => 1.0
  :feet   => 0.3048
}

table meters_in_tick(unit: Unit) -> F64 {
  :meters => 0.005
  :feet   => 0.00635
}

expect Unit.all.all(unit => unit.in_meters() == meters_in(unit))

test "every length converts as floating point says, and comes back exactly" {
  for (from, to) in [(Unit.meters, Unit.feet), (:feet, :meters)] {
    for hundredths in 0..=50000 {
      courtyard = Courtyard(Lengths { depth: Length(Hundredths.units(hundredths)) }, unit: from)

      // The nudge keeps an exact half from being rounded down.
      wanted = (F64(hundredths) * meters_in(from) / meters_in(to) + 0.000001).round()
      there = in_unit(courtyard, to) else {
        expect wanted > 50000.0
        continue
      }

      expect F64(there.lengths().depth.units) == wanted and in_unit(there, from) == courtyard
    }
  }
}

test "old lengths that don't agree with the present ones are ignored" {
  edited = Courtyard { converted_from: Lengths { width: 12, depth: 10, border: 1 } }
  expect in_unit(edited, :feet) == in_unit(Courtyard {}, :feet)
}

test "every spacing converts as floating point says, and comes back exactly" {
  for (from, to, least, most) in [(Unit.meters, Unit.feet, 10, 508), (:feet, :meters, 8, 400)] {
    for ticks in least..=most {
      courtyard = Courtyard(Lengths { spacing: Spacing(ticks) }, unit: from)
      wanted = (F64(ticks) * meters_in_tick(from) / meters_in_tick(to) + 0.000001).round()
      there = in_unit(courtyard, to) else panic("it was refused")
      expect there.lengths().spacing.map(it => F64(it)) == wanted
        and in_unit(there, from) == courtyard
    }
  }
}

test "changing the spacing, or any length, makes all four convert afresh" {
  var courtyard = in_unit(Courtyard(Lengths { spacing: 40 }), :feet) else panic("it was refused")
  courtyard.measure(Lengths { ..courtyard.lengths(), spacing: 31 })
  expect in_unit(courtyard, :meters)?.lengths().spacing == 40
  if each(true, false) {
    courtyard.measure(Lengths { ..courtyard.lengths(), width: 20 })
  } else {
    courtyard.measure(Lengths { ..courtyard.lengths(), spacing: none })
    courtyard.measure(Lengths { ..courtyard.lengths(), spacing: 31 })
  }

  expect in_unit(courtyard, :meters)?.lengths().spacing == 39
}
