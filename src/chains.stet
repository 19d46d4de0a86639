// Finds swaps and longer chains. Travelers are the points of a graph, and each match is an arrow
// from the one who holds a bag to the one who may own it.

// `score` says how well the two reports agree, compared with other matches for either of them.
pub data Link { held_id: Text, lost_id: Text, holder: Text, owner: Text, score: Int = 0 }

pub fn Link.involves(self, traveler_id: Str) -> Bool {
  @holder == traveler_id or @owner == traveler_id
}

// Each link's owner is the next one's holder. In a loop, the last one's is the first one's.
pub type Chain = List<Link>

pub fn is_loop(chain: [Link]) -> Bool { chain.first()?.holder == chain.last()?.owner }

// Bags that look alike can be linked in many ways, and this picks one: no report is in two of the
// chains. A loop explains more than an open chain, and a swap is likelier than a longer loop, so
// those are preferred. After that, earlier links are.
pub fn find_all(links: [Link]) -> List<Chain> {
  candidates = best_scoring(links)
  var graph = Graph(candidates), chains = List<Chain>()
  for link in candidates {
    if graph.is_free(link) and graph.shortest_loop(link) is some(chain) {
      graph.use_up(chain)
      chains.push(chain)
    }
  }

  for link in candidates {
    if graph.is_free(link) and graph.open_chain(link) is some(chain) {
      graph.use_up(chain)
      chains.push(chain)
    }
  }

  chains
}

// Leaves out a link if either of its reports has a better one.
fn best_scoring(links: [Link]) -> List<Link> {
  var best = Map<Text, Int>()
  for link in links {
    for id in [link.held_id[..], link.lost_id[..]] {
      best[id] = max(link.score, best.get(id) else link.score)
    }
  }

  links.filter(
    link => best.get(link.held_id) == link.score and best.get(link.lost_id) == link.score
  )
}

type Graph {
  by_holder: Map<Text, List<Link>> = Map(),
  by_owner: Map<Text, List<Link>> = Map(),
  used_reports: Set<Text> = Set(),
}

fn Graph.new(links: [Link]) -> Graph {
  var graph = Graph {}
  for link in links {
    graph.by_holder.get_or_insert(link.holder, []).push(link)
    graph.by_owner.get_or_insert(link.owner, []).push(link)
  }

  graph
}

fn Graph.is_free(self, link: Link) -> Bool {
  not @used_reports.has(link.held_id) and not @used_reports.has(link.lost_id)
}

fn Graph.use_up(edit self, chain: [Link]) {
  for link in chain {
    @used_reports.add(link.held_id)
    @used_reports.add(link.lost_id)
  }
}

fn Graph.links_from(self, holder: Str) -> List<Link> {
  @by_holder.get(holder)?.filter(link => @is_free(link)) else []
}

fn Graph.links_to(self, owner: Str) -> List<Link> {
  @by_owner.get(owner)?.filter(link => @is_free(link)) else []
}

// A breadth-first search for a way back to the first link's holder.
fn Graph.shortest_loop(self, first: Link) -> Chain? {
  var paths = Deque<Chain>(), reached = Set<Text>()
  paths.push_back([first])
  reached.add(first.owner)
  while paths.pop_front() is some(path) {
    for link in @links_from(path[path.size - 1].owner) {
      if link.owner == first.holder { return path + [link] }
      if reached.has(link.owner) { continue }
      reached.add(link.owner)
      paths.push_back(path + [link])
    }
  }

  none
}

// Extends a link at both ends for as long as that reaches someone new. One link alone isn't a
// chain.
fn Graph.open_chain(self, middle: Link) -> Chain? {
  var chain: Chain = [middle], met = Set.of([copy middle.holder, copy middle.owner])
  while @links_from(chain[chain.size - 1].owner).first_where(it => not met.has(it.owner))
      is some(link) {
    met.add(link.owner)
    chain.push(link)
  }

  while @links_to(chain[0].holder).first_where(it => not met.has(it.holder)) is some(link) {
    met.add(link.holder)
    chain.insert(0, link)
  }

  if chain.size > 1 { chain } else { none }
}
