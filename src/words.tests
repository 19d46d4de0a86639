import ./helpers { black_bag }

fn marked_beside(text: Str, other: Str) -> List<Piece> {
  marked(text, in_common(keywords(black_bag, [text]), keywords(black_bag, [other])))
}

fn marks(text: Str, other: Str) -> List<Text> {
  pieces = marked_beside(text, other)
  pieces.filter(piece => piece.is_shared).map(piece => piece.text)
}

test "words are shared whatever their case, accents or number" {
  expect marks("Two Café stickers, and a ribbon", "STICKER from a cafe") == ["Café", "stickers"]
}

test "small words, punctuation, and the bag's own color and size show nothing" {
  expect marks("This is the medium black bag... with a bow", "this medium black bag... with a dent")
    == []
}

test "marking a text leaves it as it was" (text: Text, other: Text) {
  expect marked_beside(text, other).map(piece => piece.text).join("") == text
}
