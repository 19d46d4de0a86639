// Here each traveler is a letter, who holds one bag and has lost one. "ab" means that A may have
// B's.
fn link(pair: Str, score: Int = 0) -> Link {
  (holder, owner) = (pair[..1], pair[1..])
  Link { held_id: "{holder}-held", lost_id: "{owner}-lost", holder, owner, score }
}

// Spells each chain by the travelers that it passes, so a swap is "aba". The desk is "-".
fn spelled(links: [Link]) -> List<Text> {
  find_all(links).map(chain => "{chain[0].holder else "-"}{chain.map(step => step.owner).join("")}")
}

fn found(pairs: Str) -> List<Text> { spelled(pairs.words().list().map(pair => link(pair))) }

test "swaps, loops and open chains are found, in whatever order their links come" {
  expect found("") == [] and found("ab") == [] and found("ab cd") == []
  expect found("ab ba") == ["aba"]
  expect found("ab ca bc") == ["abca"]
  expect found("bc de ab cd") == ["abcde"]
  expect found("ef ab cd dc ba fg") == ["aba", "cdc", "efg"]
}

test "a rival claim doesn't hide a swap or a loop" {
  expect found("ac cd ab ba") == ["aba"]
  expect found("ad ab bc ca") == ["abca"]
}

test "among three bags that look alike, the descriptions tell a three-way loop from a swap" {
  expect found("ab ac ba bc ca cb") == ["aba"]
  expect spelled([
    link("ab", 2), link("ac"), link("ba", 1), link("bc", 3), link("ca", 1), link("cb"),
  ]) == ["abca"]
}

test "a match that is itself beaten doesn't stand in another's way" {
  // C's bag is more like D's than B's, which leaves B's for A.
  rivals = [link("cb", 2), link("cd", 4)]
  expect spelled([link("ab", 1), link("ba", 2)] + rivals) == ["aba"]
  expect spelled([link("ea", 2), link("ab", 1), link("bf", 2), link("fg", 2)] + rivals) == ["eabfg"]
}

test "a better match turns a swap into a chain, but only if that match is drawn" {
  expect spelled([link("ab", 1), link("ba", 2), link("cb", 3)]) == ["cba"]

  // D's bag is as like E's as A's, and is drawn with E's. So A's is left for C.
  expect spelled([
    link("fd", 1), link("de", 1), link("da", 1), link("ab", 2), link("bc", 2), link("ca"),
  ]) == ["cabc", "fde"]
}

test "weaker matches are drawn if the better ones lead nowhere" {
  expect spelled([link("ab"), link("ba"), link("ac", 1), link("bd", 1)]) == ["aba"]
  expect spelled([link("ab", 1), link("bc"), link("dc", 1)]) == ["abc"]
  expect spelled([link("ab", 1), link("bc"), link("be", 1), link("dc", 2), link("fe", 2)])
    == ["abe"]
}

test "a traveler with two bags can be in two swaps" {
  (taken, lost) =
    (Link { ..link("ac"), held_id: "a-held-2" }, Link { ..link("ca"), lost_id: "a-lost-2" })
  expect spelled([link("ab"), link("ba"), taken, lost]) == ["aba", "aca"]
}

test "a logged bag can begin a chain, but can't close one or join two" {
  (for_a, for_c) = (Link { ..link("xa"), holder: none }, Link { ..link("yc"), holder: none })
  expect spelled([for_a, for_c]) == []
  expect spelled([link("ab"), for_a, for_c, link("cd")]) == ["-ab", "-cd"]
  expect spelled([for_a, link("ab"), link("ba")]) == ["aba"]
}

type Traveler = a | b | c | d | e | f
type Score = Int where 0 <= it <= 3

// A traveler may hold a second bag, or have lost one.
data Match {
  holder: Traveler,
  owner: Traveler,
  is_second_held: Bool,
  is_second_lost: Bool,
  score: Score,
}

fn link_of(drawn: Match) -> Link {
  var made = link("{drawn.holder.name}{drawn.owner.name}", drawn.score)
  if drawn.is_second_held { made.held_id += "-2" }
  if drawn.is_second_lost { made.lost_id += "-2" }
  made
}

// The links as they're drawn, and again with no scores, as a traveler's are. Each is also tried
// with one bag for each traveler, which crowds them more.
fn links_of(matches: [Match]) -> List<Link> {
  (has_scores, has_second_bags) = (each(true, false), each(true, false))
  matches.filter(drawn => drawn.holder != drawn.owner).map(drawn => link_of(Match {
    ..drawn,
    is_second_held: has_second_bags and drawn.is_second_held,
    is_second_lost: has_second_bags and drawn.is_second_lost,
    score: if has_scores { drawn.score } else { 0 },
  }))
}

test "a chain is made of matches that join up, and no bag or loss is in two places" (
  matches: List<Match>,
) {
  links = links_of(matches)
  chains = find_all(links)
  for chain in chains {
    expect chain.size >= 2 and chain.all(step => links.has(step))
    for i in 1..chain.size { expect chain[i - 1].owner == chain[i].holder }
  }

  ids = chains.flat_map(chain => chain.flat_map(step => [copy step.held_id, copy step.lost_id]))
  expect Set.of(ids).size == ids.size
}

// A slow model: there's a loop if links are left after repeatedly dropping those that lead nowhere.
fn has_loop(links: [Link]) -> Bool {
  kept = links.filter(step => links.any(next => next.holder == step.owner))
  if kept.size == links.size { not links.is_empty() } else { has_loop(kept) }
}

fn share_a_report(first: Link, second: Link) -> Bool {
  first.held_id == second.held_id or first.lost_id == second.lost_id
}

fn untouched_by(links: [Link], chains: [Chain]) -> List<Link> {
  used = chains.flat_map(chain => chain)
  links.filter(step => not used.any(it => share_a_report(it, step)))
}

test "no loop or chain is missed among the reports that are left" (matches: List<Match>) {
  links = links_of(matches)
  chains = find_all(links)

  // An open chain only takes a report from a loop by giving it a better match.
  drawn = chains.flat_map(chain => chain)
  unbeaten =
    links.filter(step => not drawn.any(it => share_a_report(it, step) and it.score > step.score))
  expect not has_loop(untouched_by(unbeaten, chains.filter(chain => is_loop(chain))))

  left = untouched_by(links, chains)
  expect not left.any(step => left.any(next => next.holder == step.owner))
}

test "what the descriptions spell out is drawn, whatever weaker rivals it has" (
  truth: List<(Traveler, Traveler)>,
  matches: List<Match>,
) {
  var clear = List<Link>()
  for (holder, owner) in truth {
    step = link("{holder.name}{owner.name}", 4)
    if holder != owner and not clear.any(it => share_a_report(it, step)) { clear.push(step) }
  }

  rivals = links_of(matches).filter(rival => clear.any(it => share_a_report(it, rival)))
  chains = find_all(rivals + clear)
  for step in clear {
    if clear.any(it => it.holder == step.owner or it.owner == step.holder) {
      expect chains.any(chain => chain.has(step))
    }
  }
}
