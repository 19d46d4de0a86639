// The words that two reports' descriptions share. They approve nobody, but they choose what the
// desk is shown: the order of a report's matches, which of them its screen has room for, and which
// way a day's bags are drawn. Nothing that a traveler is shown may use them.
import server/backend { User }
import ./access
import ./state { State }
import ./words

// The keywords of some reports. One may be compared with thousands, so its description is only read
// once. The words are numbered, so that long ones are as quick to compare as short ones.
pub type SharedWords { numbers: Map<Text, Int> = Map(), by_report: Map<Text, Set<Int>> = Map() }

pub fn among(db: State, user: User, report_ids: [Text]) -> SharedWords {
  var found = SharedWords {}
  for id in report_ids {
    if found.by_report.has(id) { continue }
    var numbered = Set<Int>()
    for word in words.keywords(db.report(id).bag, access.whole_description(db, user, id)) {
      next_number = found.numbers.size
      numbered.add(found.numbers.get_or_insert(word, next_number))
    }

    found.by_report[id] = numbered
  }

  found
}

pub fn SharedWords.count(self, id: Str, other_id: Str) -> Int {
  others = @keywords_of(other_id)
  @keywords_of(id).count(number => others.has(number))
}

// The words that `count` counts, as `words.marked` takes them.
pub fn SharedWords.stems(self, id: Str, other_id: Str) -> Set<Text> {
  (own, others) = (@keywords_of(id), @keywords_of(other_id))
  var shared = Set<Text>()
  for word, number in @numbers {
    if own.has(number) and others.has(number) { shared.add(word) }
  }

  shared
}

fn SharedWords.keywords_of(self, id: Str) -> read Set<Int> {
  @by_report.get(id) else panic("it wasn't among the reports that were read")
}
