fn is_match(reading: Str, number: Str) -> Bool {
  (Reading.read(reading) else panic("a reading")).fits(Number.read(number) else panic("a number"))
}

test is_match {
  "E123456", "E123456"   => true
  "e-123 456", "E123456" => true
  "E12?45?", "E123456"   => true
  "E123457", "E123456"   => false
  "E12345", "E123456"    => false
  "123456", "E123456"    => false
  "E123456?", "E123456"  => false
  "*456", "E123456"      => true
  "*345", "E123456"      => false
  "E12*", "E123456"      => true
  "12*", "E123456"       => false
  "*3?5*", "E123456"     => true
  "*E123456*", "E123456" => true
  "*?E1*", "E123456"     => false
  "*112", "E1112"        => true
}

test "what isn't a reading is refused" {
  text = each("", "*", "**", "???", "*?*", "E1*3", "**1", "E1.", "É1", "1234567890123")
  expect Reading.read(text) is none
}

test "a band's own number has to be whole" {
  expect Number.read(each("", "-", "E1?", "E1*", "1234567890123")) is none
}

test "a reading is saved as it was read" {
  text = each("E1", "*1?", "?1*", "*123456789012*")
  expect "{Reading.read(text) else panic("a reading")}" == text
}
