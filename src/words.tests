import ./helpers { black_bag }

fn in_common(entries: [Text], other_entries: [Text]) -> Set<Text> {
  others = keywords(black_bag, Description { entries: other_entries })
  Set.of(keywords(black_bag, Description { entries }).filter(word => others.has(word)))
}

fn marked_beside(text: Str, other: Str) -> List<Piece> {
  marked(Description { entries: [text] }, in_common([text], [other])).0[0]
}

fn marks(text: Str, other: Str) -> List<Text> {
  marked_beside(text, other).map(piece => piece.1).filter(word => not word.is_empty())
}

test "words are shared whatever their case, accents or number" {
  expect marks("Two Café stickers, and a ribbon", "STICKER from a cafe") == ["Café", "stickers"]
}

test "small words, punctuation, and the bag's own color and size show nothing" {
  expect marks("This is the medium black bag... with a bow", "this medium black bag... with a dent")
    == []
}

test "marking a text leaves it as it was" (text: Text, other: Text) {
  expect marked_beside(text, other).map(piece => piece.0 + piece.1).join("") == text
}

test "just the first 200 words are counted and marked, and the rest can still be read" {
  (filler_count, is_within) = each((99, true), (199, true), (200, false))
  entries: List<Text> = [
    "Dent ".repeat(90),
    "a-".repeat(filler_count - 90) + "panda, and more",
    "Strap",
  ]
  shared = in_common(entries, ["Pandas"])
  expect shared.has("panda") == is_within
  (shown, _) = marked(Description { entries }, Set.of(["panda"]))
  expect shown[1].any(piece => piece.1 == "panda") == is_within
  expect shown.map(entry => entry.map(piece => piece.0 + piece.1).join("")) == entries
}
