// The words that two descriptions share. They're a hint for the agent, and decide nothing.
import text_search
import unicode
import ../share/bags { Bag }

// Only this many of a description's words are counted and marked, from its start. The desk compares
// every pair of bags that look alike, so a flood of long descriptions would stall it.
const max_words = 200

// Some plain text, and then a shared word. Either may be empty. A screen may have 40,000 of these,
// and a tuple is sent without field names.
pub type Piece = (Text, Text)

// These are stems, so "thi" is for "this".
const filler: List<Text> = [
  "all", "and", "are", "around", "bag", "but", "can", "case", "for", "from", "has", "have", "its",
  "just", "like", "luggage", "near", "not", "nothing", "off", "one", "outside", "some", "suitcase",
  "that", "the", "there", "thi", "too", "very", "was", "with",
]

// The words of a description that could tell one bag from another. Anyone who claims a bag knows
// its color and size, so those show nothing.
pub fn keywords(bag: Bag, entries: [Text]) -> Set<Text> {
  obvious = stems(bag.title())
  Set.of(beginnings(entries).flat_map(entry => stems(entry)).filter(word => not obvious.has(word)))
}

pub fn in_common(first: Set<Text>, second: Set<Text>) -> Set<Text> {
  var shared = Set<Text>()
  for word in first {
    if second.has(word) { shared.add(word) }
  }

  shared
}

// Each entry of a description, whole.
pub fn marked(entries: [Text], shared: Set<Text>) -> List<List<Piece>> {
  var all = List<List<Piece>>()
  for i, beginning in beginnings(entries) {
    var pieces = List<Piece>(), plain = ""
    for part in split(beginning) {
      if shared.has(stem(part)) {
        pieces.push((replace(edit plain, ""), part))
      } else {
        plain.add(part)
      }
    }

    pieces.push((plain + entries[i][beginning.size..], ""))
    all.push(pieces)
  }

  all
}

// As much of each entry as is within the description's first `max_words` words.
fn beginnings(entries: [Text]) -> List<Text> {
  var kept = List<Text>(), word_count = 0
  for entry in entries {
    var beginning = "", was_in_word = false
    for char in entry.chars {
      is_in_word = unicode.is_word_char(char)
      if is_in_word and not was_in_word { word_count += 1 }
      if word_count > max_words { break }
      beginning.push_char(char)
      was_in_word = is_in_word
    }

    kept.push(beginning)
  }

  kept
}

fn stems(text: Str) -> List<Text> {
  all = split(text).filter(is_word).map(piece => stem(piece))
  all.filter(word => word.size >= 3 and not filler.has(word))
}

// "Stickers" and "sticker" have the same stem, and so do "Café" and "cafe".
fn stem(word: Str) -> Text {
  folded = text_search.fold(word)
  if folded.size > 3 { folded.strip_suffix("s") else folded } else { folded }
}

fn is_word(piece: Text) -> Bool { piece.chars.all(char => unicode.is_word_char(char)) }

// Cuts a text at each end of every word.
fn split(text: Str) -> List<Text> {
  var pieces = List<Text>(), was_in_word = false
  for char in text.chars {
    is_in_word = unicode.is_word_char(char)
    if pieces.is_empty() or is_in_word != was_in_word { pieces.push("") }
    pieces[pieces.size - 1].push_char(char)
    was_in_word = is_in_word
  }

  pieces
}
