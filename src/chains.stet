// Finds swaps and longer chains. Travelers are the points of a graph, and each match is an arrow
// from the one who holds a bag to the one who may own it.

// `score` says how well the two reports agree, compared with other matches for either of them.
pub data Link { held_id: Text, lost_id: Text, holder: Text, owner: Text, score: Int = 0 }

pub fn Link.involves(self, traveler_id: Str) -> Bool {
  @holder == traveler_id or @owner == traveler_id
}

// Each link's owner is the next one's holder. In a loop, the last one's is the first one's.
pub type Chain = List<Link>

pub fn is_loop(chain: [Link]) -> Bool { chain.first()?.holder == chain.last()?.owner }

// Bags that look alike can be linked in many ways, and this picks one: no report is in two of the
// chains. The likeliest links come first. Among those, a loop explains more than an open chain, and
// a swap is likelier than a longer loop, so those are preferred. After that, earlier links are.
pub fn find_all(links: [Link]) -> List<Chain> {
  (likely, unlikely) = split_by_score(links)
  var loops = loops_among(likely, likely)
  loop {
    free = untouched(likely, loops)
    open = open_chains_among(free, free)

    // An unlikely link can still close a loop, unless the better match that beat it is drawn.
    drawn_scores = Scores(open.flat_map(chain => chain))
    closers = untouched(unlikely, loops).filter(link => not drawn_scores.beat(link))
    more_loops = loops_among(free + closers, closers)
    if more_loops.is_empty() {
      found = loops + open
      left = untouched(unlikely, found)
      return found + open_chains_among(untouched(likely, found) + left, left)
    }

    // These may have taken links from the open chains, so those are found afresh.
    loops.extend(more_loops)
  }
}

// A link is unlikely if either of its reports has a better one that's likely. The likely links stay
// in their order, and the unlikely ones go from the best to the worst.
fn split_by_score(links: [Link]) -> (List<Link>, List<Link>) {
  var scores = Scores {}, unlikely = List<Link>()
  for link in links.sorted_by(it => -it.score) {
    if scores.beat(link) { unlikely.push(link) } else { scores.add(link) }
  }

  (links.filter(link => not scores.beat(link)), unlikely)
}

// The best score that each report has in some links.
type Scores { by_report: Map<Text, Int> = Map() }

fn Scores.new(links: [Link]) -> Scores {
  var scores = Scores {}
  for link in links { scores.add(link) }
  scores
}

fn Scores.add(edit self, link: Link) {
  for id in [link.held_id[..], link.lost_id[..]] {
    @by_report[id] = max(link.score, @by_report.get(id) else link.score)
  }
}

fn Scores.beat(self, link: Link) -> Bool {
  [link.held_id[..], link.lost_id[..]].any(
    id => @by_report.get(id) is some(best) and best > link.score
  )
}

// The links that share no report with these chains.
fn untouched(links: [Link], chains: [Chain]) -> List<Link> {
  var graph = Graph {}
  for chain in chains { graph.use_up(chain) }
  links.filter(link => graph.is_free(link))
}

// Looks for a loop through each of `starts` in turn.
fn loops_among(links: [Link], starts: [Link]) -> List<Chain> {
  chains_from(links, starts, (graph, link) => graph.shortest_loop(link))
}

fn open_chains_among(links: [Link], starts: [Link]) -> List<Chain> {
  chains_from(links, starts, (graph, link) => graph.open_chain(link))
}

fn chains_from(links: [Link], starts: [Link], find: fn(Graph, Link) -> Chain?) -> List<Chain> {
  var graph = Graph(links), chains = List<Chain>()
  for link in starts {
    if graph.is_free(link) and find(graph, link) is some(chain) {
      graph.use_up(chain)
      chains.push(chain)
    }
  }

  chains
}

type Graph {
  by_holder: Map<Text, List<Link>> = Map(),
  by_owner: Map<Text, List<Link>> = Map(),
  used_reports: Set<Text> = Set(),
}

fn Graph.new(links: [Link]) -> Graph {
  var graph = Graph {}
  for link in links {
    graph.by_holder.get_or_insert(link.holder, []).push(link)
    graph.by_owner.get_or_insert(link.owner, []).push(link)
  }

  graph
}

fn Graph.is_free(self, link: Link) -> Bool {
  not @used_reports.has(link.held_id) and not @used_reports.has(link.lost_id)
}

fn Graph.use_up(edit self, chain: [Link]) {
  for link in chain {
    @used_reports.add(link.held_id)
    @used_reports.add(link.lost_id)
  }
}

fn Graph.links_from(self, holder: Str) -> List<Link> {
  @by_holder.get(holder)?.filter(link => @is_free(link)) else []
}

fn Graph.links_to(self, owner: Str) -> List<Link> {
  @by_owner.get(owner)?.filter(link => @is_free(link)) else []
}

// A breadth-first search for a way back to the first link's holder.
fn Graph.shortest_loop(self, first: Link) -> Chain? {
  var paths = Deque<Chain>(), reached = Set<Text>()
  paths.push_back([first])
  reached.add(first.owner)
  while paths.pop_front() is some(path) {
    for link in @links_from(path[path.size - 1].owner) {
      if link.owner == first.holder { return path + [link] }
      if reached.has(link.owner) { continue }
      reached.add(link.owner)
      paths.push_back(path + [link])
    }
  }

  none
}

// Extends a link at both ends for as long as that reaches someone new. One link alone isn't a
// chain.
fn Graph.open_chain(self, middle: Link) -> Chain? {
  var chain: Chain = [middle], met = Set.of([copy middle.holder, copy middle.owner])
  while @links_from(chain[chain.size - 1].owner).first_where(it => not met.has(it.owner))
      is some(link) {
    met.add(link.owner)
    chain.push(link)
  }

  while @links_to(chain[0].holder).first_where(it => not met.has(it.holder)) is some(link) {
    met.add(link.holder)
    chain.insert(0, link)
  }

  if chain.size > 1 { chain } else { none }
}
