// Phone numbers are kept as they were typed, since each country writes them in its own way.

pub fn is_blank_or_phone(text: Str) -> Bool {
  digit_count = text.bytes.count(byte => byte.is_digit())
  is_plain = text.bytes.all(byte => byte.is_digit() or "+-(). ".has(byte))
  text.size <= 30 and is_plain and (text.is_blank() or digit_count >= 5)
}
