// Flight numbers, which are read so that two ways of writing one compare as equal.

// `code` is as a departure board shows it, such as "BA 117".
pub type FlightNumber { pub readonly code: Text }

pub FlightNumber is Shown {
  fn text(self) -> Text { @code }
}

pub FlightNumber is FromText {
  misfit = "must be a flight number, such as BA 117"

  fn read(text: Str) -> FlightNumber? {
    compact = text.trim().upper_ascii().replace(" ", "").replace("-", "")
    if not 3 <= compact.size <= 8 or not compact.bytes.all(is_letter_or_digit) { return none }

    // An airline's code is three letters, or two characters of which one may be a digit.
    airline_size = if compact.bytes[..3].all(is_letter) { 3 } else { 2 }
    (airline, rest) = (compact[..airline_size], compact[airline_size..])
    if not airline.bytes.any(is_letter) { return none }

    // A few flights have a letter after their number.
    digit_count = rest.bytes.find_where(is_letter) else rest.size
    (number, suffix) = (try rest[..digit_count].parse_digits(10), rest[digit_count..])
    if not 1 <= number <= 9_999 or suffix.size > 1 { return none }
    FlightNumber { code: "{airline} {number}{suffix}" }
  }
}

fn is_letter(byte: u8) -> Bool { byte is 'A'..='Z' }
fn is_letter_or_digit(byte: u8) -> Bool { is_letter(byte) or byte.is_digit() }
