// Which words of a description count, and how the shared ones are marked.
import text_search
import unicode
import ../share/bags { Bag }

// Only this many of a description's words are counted and marked, from its start. The desk compares
// every pair of bags that look alike, so a flood of long descriptions would stall it.
const max_words = 200

// All that an agent has to go by. The desk's entries come after the traveler's.
pub data Description { entries: List<Text>, desk_entries: List<Text> = [] }

// Some plain text, and then a shared word. Either may be empty. A screen may have 40,000 of these,
// and a tuple is sent without field names.
pub type Piece = (Text, Text)

// These are stems, so "thi" is for "this".
const filler: List<Text> = [
  "all", "and", "are", "around", "bag", "but", "can", "case", "for", "from", "has", "have", "its",
  "just", "like", "luggage", "near", "not", "nothing", "off", "one", "outside", "some", "suitcase",
  "that", "the", "there", "thi", "too", "very", "was", "with",
]

// The stems of the words that could tell one bag from another. Anyone who claims a bag knows its
// color and size, so those show nothing.
pub fn keywords(bag: Bag, description: Description) -> List<Text> {
  obvious = stems([bag.title()])
  stems(description.entries + description.desk_entries).filter(word => not obvious.has(word))
}

// The traveler's entries and then the desk's, each of them whole.
pub fn marked(
  description: Description,
  shared: Set<Text>,
) -> (List<List<Piece>>, List<List<Piece>>) {
  var scanner = Scanner {}
  entries = description.entries.map(entry => pieces(entry, scanner.runs(entry), shared))
  (entries, description.desk_entries.map(entry => pieces(entry, scanner.runs(entry), shared)))
}

fn pieces(entry: Str, runs: [Run], shared: Set<Text>) -> List<Piece> {
  var found = List<Piece>(), plain_start = 0
  for run in runs {
    part = entry[run.start..run.end]
    if shared.has(stem(part)) {
      found.push((entry[plain_start..run.start], part))
      plain_start = run.end
    }
  }

  found.push((entry[plain_start..], ""))
  found
}

fn stems(entries: [Text]) -> List<Text> {
  var scanner = Scanner {}, found = List<Text>()
  for entry in entries {
    for run in scanner.runs(entry) {
      if run.is_word { found.push(stem(entry[run.start..run.end])) }
    }
  }

  found.filter(word => word.size >= 3 and not filler.has(word))
}

// "Stickers" and "sticker" have the same stem, and so do "Café" and "cafe".
fn stem(word: Str) -> Text {
  folded = text_search.fold(word)
  if folded.size > 3 { folded.strip_suffix("s") else folded } else { folded }
}

// A word, or the gap between two, by its bytes in an entry.
data Run { start: Int, end: Int, is_word: Bool }

// Goes through one description's entries in turn.
type Scanner { word_count: Int = 0 }

// Cuts an entry at each end of every word, until the description has had its `max_words`.
fn Scanner.runs(edit self, entry: Str) -> List<Run> {
  var runs = List<Run>(), at = 0
  for char in entry.chars {
    is_word = unicode.is_word_char(char)
    if runs.last()?.is_word != is_word {
      if is_word { @word_count += 1 }
      if @word_count > max_words { break }
      runs.push(Run { start: at, end: at, is_word })
    }

    at += char.utf8_size()
    runs[runs.size - 1].end = at
  }

  runs
}
