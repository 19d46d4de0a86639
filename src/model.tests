// Takes drawn steps on both the server and a plain model of NOTES.md, and compares them after each.
// The rules about saved data would all hold on a server that refused everything, but this wouldn't.
import calls { Edit, Seen }
import server/scenarios { TestClient }
import ../share/bags { Bag, Side }
import ../share/stages { Stage }
import ./account { joined, signed_in }
import ./decisions { Pairing, Verdict }
import ./descriptions { EntryText }
import ./handover
import ./helpers { black_bag, confirming, hold, lose, red_bag, seen_handover }
import ./main { play }
import ./mix_ups
import ./my_bags
import ./people { id_of }
import ./reports { ReportSeen }
import ./review

with scenarios

type Who = annika | bogdan | cyrille

// Each traveler starts with a held bag and a lost one, which all look alike.
data Pair { holder: Who, owner: Who }

type Step =
  | approve(Pair)
  | rule_out(Pair)
  | reconsider(Pair)
  | call_off(Pair)
  | confirm(Who)
  | reject(Who)
  | ask(Who, Side)
  | add(Who, Side)
  | correct(Who, Side)
  | withdraw(Who, Side)
  | close(Who, Side)
  | disable(Who)
  | enable(Who)

type Steps = List<Step> where it.size <= 16

data ModelReport {
  id: Text,
  bag: Bag = black_bag,
  correction_count: Int = 0,
  entries: List<Text>,
  is_asked: Bool = false,
  ending: Stage? = none,
}

data Model {
  reports: Map<(Who, Side), ModelReport> = Map(),
  introduced: List<Pair> = [],
  ruled_out: List<Pair> = [],
  disabled: List<Who> = [],
}

fn Model.report(self, who: Who, side: Side) -> edit ModelReport {
  @reports.get((who, side)) else never
}

fn Pair.at(self, side: Side) -> Who {
  if side is :held { @holder } else { @owner }
}

fn Pair.across_from(self, side: Side) -> Who {
  if side is :held { @owner } else { @holder }
}

fn Model.pair_of(self, who: Who, side: Side) -> Pair? {
  @introduced.first_where(it => it.at(side) == who)
}

fn Model.is_open(self, who: Who, side: Side) -> Bool {
  @report(who, side).ending is none and @pair_of(who, side) is none
}

fn Model.looks_alike(self, pair: Pair) -> Bool {
  @report(pair.holder, :held).bag == @report(pair.owner, :lost).bag
}

fn Model.is_suggested(self, pair: Pair) -> Bool {
  pair.holder != pair.owner
    and @looks_alike(pair)
    and @is_open(pair.holder, :held)
    and @is_open(pair.owner, :lost)
    and not @ruled_out.has(pair)
    and not @disabled.has(pair.owner)
}

// The introduction that a report has, unless its bag is back.
fn Model.handover(self, who: Who, side: Side) -> Pair? {
  if @report(who, side).ending is none { @pair_of(who, side) } else { none }
}

fn Model.allows(self, step: Step) -> Bool {
  match step {
    :approve(pair) | :rule_out(pair) => @is_suggested(pair)
    :reconsider(pair) => @looks_alike(pair) or not @ruled_out.has(pair)
    :call_off(pair) => @handover(pair.holder, :held) == pair
    :confirm(owner) | :reject(owner) => @handover(owner, :lost) is not none
    :ask(who, side) => @is_open(who, side) and @allows(:add(who, side))
    :add(who, side) => @report(who, side).ending is none and @report(who, side).entries.size < 10
    :correct(who, side) => @is_open(who, side) and @report(who, side).correction_count < 5
    :withdraw(who, side) | :close(who, side) => @is_open(who, side)
    :disable(_) | :enable(_) => true
  }
}

// The traveler who takes a step, unless the desk does.
fn Step.traveler(self) -> Who? {
  match self {
    :confirm(who) | :reject(who) | :add(who, _) | :correct(who, _) | :withdraw(who, _) => who
    else => none
  }
}

fn Model.apply(edit self, step: Step) {
  match step {
    :approve(pair) => @introduced.push(pair)
    :reconsider(pair) => @ruled_out.retain(it => it != pair)
    :rule_out(pair) | :call_off(pair) => {
      @introduced.retain(it => it != pair)
      @ruled_out.push(pair)
    }
    :reject(owner) => @apply(:call_off(@pair_of(owner, :lost) else never))
    :confirm(owner) => {
      pair = @pair_of(owner, :lost) else never
      for side in Side.all { @report(pair.at(side), side).ending = :returned }
    }
    :ask(who, side) => @report(who, side).is_asked = true
    :add(who, side) => {
      @report(who, side).entries.push(words_of(who, side))
      @report(who, side).is_asked = false
    }
    :correct(who, side) => {
      @report(who, side).bag = repainted(@report(who, side).bag)
      @report(who, side).correction_count += 1
    }
    :withdraw(who, side) => @report(who, side).ending = :withdrawn
    :close(who, side) => @report(who, side).ending = :closed
    :disable(who) => {
      @disabled.push(who)
      if @handover(who, :lost) is some(pair) { @apply(:call_off(pair)) }
    }
    :enable(who) => @disabled.retain(it => it != who)
  }
}

fn words_of(who: Who, side: Side) -> EntryText { "Sticker {Int(who)}{Int(side)}" }

fn repainted(bag: Bag) -> Bag {
  if bag == black_bag { red_bag } else { black_bag }
}

data People { agent: TestClient, travelers: List<TestClient> }

fn People.client(self, who: Who) -> TestClient { @travelers[Int(who)] }

// Sends a step from a screen that's up to date, and returns whether it was accepted.
fn People.send(self, model: Model, step: Step) -> Bool {
  reply = match step {
    :approve(pair) => @agent.post_call(Server.decisions.approve(pairing(model, pair)))
    :rule_out(pair) => @agent.post_call(Server.decisions.rule_out(pairing(model, pair)))
    :reconsider(pair) => @agent.post_call(Server.decisions.reconsider(@verdict(model, pair)))
    :call_off(pair) => @agent.post_call(Server.decisions.call_off(@verdict(model, pair)))
    :confirm(who) => @client(who).post_call(confirming(@client(who), model.report(who, :lost).id))
    :reject(who) => @client(who)
      .post_call(Server.handover.reject(seen_handover(@client(who), model.report(who, :lost).id)))
    :ask(who, side) =>
      @agent.post_call(Server.descriptions.ask_for_more(model.report(who, side).id))
    :add(who, side) => @client(who)
      .post_call(Server.descriptions.add(model.report(who, side).id, words_of(who, side)))
    :correct(who, side) => {
      ModelReport { id, bag, .. } = model.report(who, side)
      @client(who).post_call(Server.reports.correct(id, Edit.of(bag, repainted(bag))))
    }
    :withdraw(who, side) =>
      @client(who).post_call(Server.reports.withdraw(seen_report(model.report(who, side))))
    :close(who, side) =>
      @agent.post_call(Server.reports.close(seen_report(model.report(who, side))))
    :disable(who) => @agent.post_call(Server.people.set_disabled(id_of(@agent, who.name), true))
    :enable(who) => @agent.post_call(Server.people.set_disabled(id_of(@agent, who.name), false))
  }

  // A 500 would mean that only a rule or a panic had stopped it.
  expect reply.status() < 500
  reply.status() == 200
}

fn seen_report(report: ModelReport) -> Seen<ReportSeen> {
  Seen.of(ReportSeen { id: report.id, bag: report.bag })
}

fn pairing(model: Model, pair: Pair) -> Seen<Pairing> {
  (held, lost) = (model.report(pair.holder, :held), model.report(pair.owner, :lost))
  entry_count = held.entries.size + lost.entries.size
  Seen.of(Pairing { held_id: held.id, lost_id: lost.id, bag: held.bag, entry_count })
}

fn People.verdict(self, model: Model, pair: Pair) -> Seen<Verdict> {
  (held_id, lost_id) = (model.report(pair.holder, :held).id, model.report(pair.owner, :lost).id)
  shown = @agent.send(Server.review.report(held_id))
  decided = shown.ruled_out.first_where(it => it.comparison.lost.id == lost_id)
  Seen.of(Verdict { held_id, lost_id, at: decided?.at else shown.approved?.at else Moment.epoch() })
}

fn check_screens(traveler: TestClient, who: Who, model: Model) {
  shown = traveler.send(Server.my_bags.list())
  expect shown.size == 2
  for mine in shown {
    (side, report) = (mine.side, model.report(who, mine.side))
    match_count = Who.all.count(
      other => model.is_suggested(
        if side is :held {
          Pair { holder: who, owner: other }
        } else {
          Pair { holder: other, owner: who }
        }
      )
    )

    partner = model.handover(who, side)?.across_from(side).name
    stage: Stage = report.ending
      else if partner is not none {
        :introduced
      } else if match_count > 0 {
        :suggested
      } else {
        :unmatched
      }

    expect (mine.bag, mine.description) == (report.bag, report.entries)
    expect mine.is_asked_for_more == report.is_asked
    expect (mine.stage, mine.match_count) == (stage, match_count)
    expect mine.ruled_out_count == model.ruled_out.count(pair => pair.at(side) == who)
    expect mine.partner?.name == partner
    expect mine.partner?.email == partner.map(name => "{name}@example.com")
  }

  drawings = traveler.post_call(Server.mix_ups.mine())
  met = Side.all.filter_map(side => model.pair_of(who, side)?.across_from(side))
  expect Who.all.all(other => met.has(other) or not drawings.contains(other.name))
}

fn check_steps(steps: [Step]) {
  play(() => {
    var people = People {
      agent: signed_in("admin"),
      travelers: Who.all.map(who => joined(who.name)),
    }

    var model = Model {}
    for who in Who.all {
      (detail, description) = (words_of(who, :held), words_of(who, :lost))
      model.reports[(who, :held)] = ModelReport {
        id: hold(people.client(who), black_bag, detail),
        entries: [detail],
      }

      model.reports[(who, :lost)] = ModelReport {
        id: lose(people.client(who), black_bag, description),
        entries: [description],
      }
    }

    for step in steps {
      // A disabled traveler is signed out, so they have no screen to take a step from.
      if step.traveler() is some(who) and model.disabled.has(who) { continue }
      expect people.send(model, step) == model.allows(step)
      if step is :enable(who) and model.disabled.has(who) {
        people.travelers[Int(who)] = signed_in(who.name)
      }

      if model.allows(step) { model.apply(step) }
      for who in Who.all {
        if model.disabled.has(who) {
          expect people.client(who).send(Server.my_bags.list()) fails e and e.kind is :signed_out
        } else {
          check_screens(people.client(who), who, model)
        }
      }
    }
  })
}

// Drawn steps seldom get as far as a handover by themselves, so each run starts with two approvals.
test "the server accepts and shows just what a plain model does" (
  approved: (Pair, Pair),
  steps: Steps,
) {
  set_time_limit(5m)
  check_steps([Step.approve(approved.0), :approve(approved.1)] + steps)
}

test "every step is tried on a match in each of its states" {
  set_time_limit(5m)
  pair = Pair { holder: :annika, owner: :bogdan }
  history: List<Step> = each(
    [],
    [:rule_out(pair)],
    [:approve(pair)],
    [:approve(pair), :confirm(:bogdan)],
    [:withdraw(:bogdan, :lost)],
    [:close(:annika, :held)],
    [:correct(:annika, :held)],
    [:rule_out(pair), :correct(:annika, :held)],
    [:disable(:bogdan)],
    [:approve(pair), :disable(:annika)],
    [:approve(pair), :disable(:bogdan)],
  )
  (who, side) = each((Who.annika, Side.held), (Who.bogdan, Side.lost))
  step: Step = each(
    :approve(pair),
    :rule_out(pair),
    :reconsider(pair),
    :call_off(pair),
    :confirm(who),
    :reject(who),
    :ask(who, side),
    :add(who, side),
    :correct(who, side),
    :withdraw(who, side),
    :close(who, side),
    :disable(who),
    :enable(who),
  )
  check_steps(history + [step])
}
