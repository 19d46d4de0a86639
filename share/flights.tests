fn tidied(typed: Str) -> Text? { FlightNumber.read(typed).map(number => "{number}") }

test "case, spaces, hyphens and leading zeros make no difference" {
  expect tidied(each("BA117", "ba 117", " Ba-0117 ", "B A 1 1 7")) == "BA 117"
}

test "an airline's code may have a digit or a third letter, and a number may have a suffix" {
  expect tidied("u28451") == "U2 8451"
  expect tidied("4U 12") == "4U 12"
  expect tidied("ezy8451") == "EZY 8451"
  expect tidied("LH 40a") == "LH 40A"
}

test "other text isn't a flight number" {
  expect tidied(each("", "BA", "117", "BA 0", "BA 12345", "BA 1X2", "London", "BÄ 117")) is none
}

test "a flight number is read back as it's shown" (first: u8, second: u8, number: u16) {
  if FlightNumber.read("{Char(first)}{Char(second)}{number}") is some(flight) {
    expect FlightNumber.read("{flight}") == flight
  }
}
