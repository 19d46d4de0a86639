// Here each traveler is a letter, who holds one bag and has lost one. "ab" means that A may have
// B's.
fn link(pair: Str, score: Int = 0) -> Link {
  (holder, owner) = (pair[..1], pair[1..])
  Link { held_id: "{holder}-held", lost_id: "{owner}-lost", holder, owner, score }
}

// Spells each chain by the travelers that it passes, so a swap is "aba".
fn spelled(links: [Link]) -> List<Text> {
  find_all(links).map(chain => "{chain[0].holder}{chain.map(step => step.owner).join("")}")
}

fn found(pairs: Str) -> List<Text> { spelled(pairs.words().list().map(pair => link(pair))) }

test "swaps, loops and open chains are found, in whatever order their links come" {
  expect found("") == [] and found("ab") == [] and found("ab cd") == []
  expect found("ab ba") == ["aba"]
  expect found("ab ca bc") == ["abca"]
  expect found("bc de ab cd") == ["abcde"]
  expect found("ef ab cd dc ba fg") == ["aba", "cdc", "efg"]
}

test "a rival claim doesn't hide a swap or a loop" {
  expect found("ac cd ab ba") == ["aba"]
  expect found("ad ab bc ca") == ["abca"]
}

test "among three bags that look alike, the descriptions tell a three-way loop from a swap" {
  expect found("ab ac ba bc ca cb") == ["aba"]
  expect spelled([
    link("ab", 2), link("ac"), link("ba", 1), link("bc", 3), link("ca", 1), link("cb"),
  ]) == ["abca"]
}

test "a traveler with two bags can be in two swaps" {
  (taken, lost) =
    (Link { ..link("ac"), held_id: "a-held-2" }, Link { ..link("ca"), lost_id: "a-lost-2" })
  expect spelled([link("ab"), link("ba"), taken, lost]) == ["aba", "aca"]
}

type Traveler = a | b | c | d | e | f

fn links_of(pairs: [(Traveler, Traveler)]) -> List<Link> {
  pairs
    .filter(((holder, owner)) => holder != owner)
    .map(((holder, owner)) => link("{holder.name}{owner.name}"))
}

test "a chain is made of matches that join up, and no bag or loss is in two places" (
  pairs: List<(Traveler, Traveler)>,
) {
  links = links_of(pairs)
  chains = find_all(links)
  for chain in chains {
    expect chain.size >= 2 and chain.all(step => links.has(step))
    for i in 1..chain.size { expect chain[i - 1].owner == chain[i].holder }
  }

  ids = chains.flat_map(chain => chain.flat_map(step => [copy step.held_id, copy step.lost_id]))
  expect Set.of(ids).size == ids.size
}

// A slow model: there's a loop if links are left after repeatedly dropping those that lead nowhere.
fn has_loop(links: [Link]) -> Bool {
  kept = links.filter(step => links.any(next => next.holder == step.owner))
  if kept.size == links.size { not links.is_empty() } else { has_loop(kept) }
}

fn untouched_by(links: [Link], chains: [Chain]) -> List<Link> {
  used = chains.flat_map(chain => chain)
  links.filter(step => not used.any(it => it.held_id == step.held_id or it.lost_id == step.lost_id))
}

test "no loop or chain is missed among the reports that are left" (
  pairs: List<(Traveler, Traveler)>,
) {
  links = links_of(pairs)
  chains = find_all(links)
  expect not has_loop(untouched_by(links, chains.filter(chain => is_loop(chain))))
  left = untouched_by(links, chains)
  expect not left.any(step => left.any(next => next.holder == step.owner))
}
