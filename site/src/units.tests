expect [1, 75, 400].map(ticks => Unit.meters.show(ticks)) == ["0.5 cm", "37.5 cm", "200 cm"]

expect [0, 2, 47, 48, 51, 109].map(ticks => Unit.feet.show(ticks))
  == ["0 in", "½ in", "11¾ in", "1 ft", "1 ft ¾ in", "2 ft 3¼ in"]

test "every spacing reads back from what its field shows" {
  for unit in Unit.all {
    for ticks in 8..=508 {
      number = Hundredths.read(unit.write_spacing(Spacing(ticks))) else panic("it's no number")
      expect (unit.read_spacing(number) == ticks) == is_spacing(unit, ticks)
    }
  }
}
