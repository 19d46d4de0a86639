// Finds swaps and longer chains. Travelers are the points of a graph, and each match is an arrow
// from the one who holds a bag to the one who may own it.

pub data Link {
  held_id: Text,
  lost_id: Text,
  holder: Text?,  // none for a logged bag, which can only begin a chain
  owner: Text,

  // How well the two reports agree, compared with other matches for either of them.
  score: Int = 0,
}

pub fn Link.involves(self, traveler_id: Str) -> Bool {
  @holder == traveler_id or @owner == traveler_id
}

// Each link's owner is the next one's holder. In a loop, the last one's is the first one's.
pub type Chain = List<Link>

pub fn is_loop(chain: [Link]) -> Bool { chain.first()?.holder == chain.last()?.owner }

// Bags that look alike can be linked in many ways, and this picks one: no report is in two of the
// chains. The likeliest links come first. Among those, a loop explains more than an open chain, and
// a swap is likelier than a longer loop, so those are preferred. After that, earlier links are.
pub fn find_all(links: [Link]) -> List<Chain> {
  (likely, unlikely) = split_by_score(links)
  var loops = loops_among(likely, likely)
  loop {
    free = untouched(likely, loops)
    open = open_chains_among(free, free)

    // An unlikely link can still close a loop, unless the better match that beat it is drawn.
    drawn_scores = Scores(open.flat_map(chain => chain))
    closers = untouched(unlikely, loops).filter(link => not drawn_scores.beat(link))
    more_loops = loops_among(free + closers, closers)
    if more_loops.is_empty() {
      found = loops + open
      left = untouched(unlikely, found)
      return found + open_chains_among(untouched(likely, found) + left, left)
    }

    // These may have taken links from the open chains, so those are found afresh.
    loops.extend(more_loops)
  }
}

// A link is unlikely if either of its reports has a better one that's likely. The likely links stay
// in their order, and the unlikely ones go from the best to the worst.
fn split_by_score(links: [Link]) -> (List<Link>, List<Link>) {
  var scores = Scores {}, unlikely = List<Link>()
  for link in links.sorted_by(it => -it.score) {
    if scores.beat(link) { unlikely.push(link) } else { scores.add(link) }
  }

  (links.filter(link => not scores.beat(link)), unlikely)
}

// The best score that each report has in some links.
type Scores { by_report: Map<Text, Int> = Map() }

fn Scores.new(links: [Link]) -> Scores {
  var scores = Scores {}
  for link in links { scores.add(link) }
  scores
}

fn Scores.add(edit self, link: Link) {
  for id in [link.held_id[..], link.lost_id[..]] {
    @by_report[id] = max(link.score, @by_report.get(id) else link.score)
  }
}

fn Scores.beat(self, link: Link) -> Bool {
  [link.held_id[..], link.lost_id[..]].any(
    id => @by_report.get(id) is some(best) and best > link.score
  )
}

// The links that share no report with these chains.
fn untouched(links: [Link], chains: [Chain]) -> List<Link> {
  var graph = Graph {}
  for chain in chains { graph.use_up(chain) }
  links.filter(link => graph.is_free(link))
}

// Looks for a loop through each of `starts` in turn.
fn loops_among(links: [Link], starts: [Link]) -> List<Chain> {
  chains_from(links, starts, (edit graph, link) => graph.shortest_loop(link))
}

fn open_chains_among(links: [Link], starts: [Link]) -> List<Chain> {
  chains_from(links, starts, (edit graph, link) => graph.open_chain(link))
}

fn chains_from(links: [Link], starts: [Link], find: fn(edit Graph, Link) -> Chain?) -> List<Chain> {
  var graph = Graph(links), chains = List<Chain>()
  for link in starts {
    if graph.is_free(link) and find(edit graph, link) is some(chain) {
      graph.use_up(chain)
      chains.push(chain)
    }
  }

  chains
}

type Graph {
  by_holder: Map<Text, List<Link>> = Map(),
  by_owner: Map<Text, List<Link>> = Map(),
  used_reports: Set<Text> = Set(),

  // No loop passes from one zone to another. Every traveler starts in zone 0.
  zones: Map<Text, Int> = Map(),
  last_zone: Int = 0,
}

fn Graph.new(links: [Link]) -> Graph {
  var graph = Graph {}
  for link in links {
    if link.holder is some(holder) { graph.by_holder.get_or_insert(holder, []).push(link) }
    graph.by_owner.get_or_insert(link.owner, []).push(link)
  }

  graph
}

fn Graph.is_free(self, link: Link) -> Bool {
  not @used_reports.has(link.held_id) and not @used_reports.has(link.lost_id)
}

fn Graph.use_up(edit self, chain: [Link]) {
  for link in chain {
    @used_reports.add(link.held_id)
    @used_reports.add(link.lost_id)
  }
}

fn Graph.links_from(self, holder: Str) -> List<Link> {
  @by_holder.get(holder)?.filter(link => @is_free(link)) else []
}

fn Graph.links_to(self, owner: Str) -> List<Link> {
  @by_owner.get(owner)?.filter(link => @is_free(link)) else []
}

fn Graph.zone_of(self, traveler: Str) -> Int { @zones.get(traveler) else 0 }

// A breadth-first search for a way back to the first link's holder. If there's none, then nothing
// leads from those whom it reached to the rest of their zone, so they get a zone of their own. That
// way there are fewer searches that fail than travelers, however many links there are.
fn Graph.shortest_loop(edit self, first: Link) -> Chain? {
  zone = @zone_of(try first.holder)
  if @zone_of(first.owner) != zone { return none }

  var reached_by = Map<Text, Link>(), waiting = Deque<Text>()
  reached_by[first.owner] = first
  waiting.push_back(first.owner)
  while waiting.pop_front() is some(holder) {
    for link in @links_from(holder) {
      if link.owner == first.holder { return path_to(link, reached_by) }
      if reached_by.has(link.owner) or @zone_of(link.owner) != zone { continue }
      reached_by[link.owner] = link
      waiting.push_back(link.owner)
    }
  }

  @last_zone += 1
  for traveler, _ in reached_by { @zones[traveler] = @last_zone }
  none
}

// Follows a search back to its first link, whose holder it never reached.
fn path_to(last: Link, reached_by: Map<Text, Link>) -> Chain {
  var path: Chain = [last]
  while path[path.size - 1].holder is some(holder) and reached_by.get(holder) is some(link) {
    path.push(link)
  }

  path.reversed()
}

// Extends a link at both ends for as long as that reaches someone new. One link alone isn't a
// chain.
fn Graph.open_chain(self, middle: Link) -> Chain? {
  var chain: Chain = [middle], met = Set.of([copy middle.holder, some(copy middle.owner)])
  while @links_from(chain[chain.size - 1].owner).first_where(it => not met.has(it.owner))
      is some(link) {
    met.add(link.owner)
    chain.push(link)
  }

  while chain[0].holder is some(holder)
      and @links_to(holder).first_where(it => not met.has(it.holder)) is some(link) {
    met.add(link.holder)
    chain.insert(0, link)
  }

  if chain.size > 1 { chain } else { none }
}
