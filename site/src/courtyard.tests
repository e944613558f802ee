expect json.try_decode<Courtyard>(`{"unit":"meters","spacing":508}`)?.lengths().spacing == 508
expect json.try_decode<Courtyard>(`{"unit":"feet","spacing":508}`) is none

test "a courtyard is saved with its lengths beside its unit, and reads back" {
  courtyard = Courtyard(
    Lengths { width: 3.66, depth: 3.05, border: 0.3, spacing: 39 },
    converted_from: Lengths { width: 12, depth: 10, border: 1, spacing: 31 },
  )
  former = `{"width":12.00,"depth":10.00,"border":1.00,"spacing":31}`
  text = `{"unit":"meters","width":3.66,"depth":3.05,"border":0.30,"spacing":39,"converted_from":`
    + "{former}\}"
  expect json.encode(courtyard) == text and json.try_decode<Courtyard>(text) == courtyard
}
