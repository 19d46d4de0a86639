// Takes drawn steps on both the server and a plain model of NOTES.md, and compares them after each.
// The rules about saved data would all hold on a server that refused everything, but this wouldn't.
import calls { Seen }
import server/scenarios { TestClient }
import ../share/bags { Bag, Side }
import ../share/stages { Stage }
import ./account { joined, signed_in }
import ./collection
import ./decisions { Pairing, Version }
import ./descriptions { EntryText }
import ./desk
import ./desk_bags
import ./helpers {
  black_bag, closing, confirming, correcting, correcting_at_desk, flight, handing_in, hold, lose,
  pairing_of, red_bag, rejecting, withdrawing, wrong_code,
}
import ./main { play }
import ./mix_ups
import ./my_bags
import ./people { id_of }
import ./review

with scenarios

type Who = annika | bogdan | cyrille

// Each traveler starts with a held bag and a lost one, which all look alike.
data Pair { holder: Who, owner: Who }

// A step that's taken at the desk names the traveler who took the bag.
type Step =
  | approve(Pair)
  | rule_out(Pair)
  | reconsider(Pair)
  | call_off(Pair)
  | confirm(Who)
  | reject(Who)
  | ask(Who, Side)
  | add(Who, Side)
  | correct(Who, Side)
  | withdraw(Who, Side)
  | close(Who, Side)
  | disable(Who)
  | enable(Who)
  | hand_in(Who)
  | desk_add(Who)
  | desk_correct(Who)
  | right_code(Who)
  | wrong_code(Who)
  | new_code(Who)
  | nudge(Who, Side, Part)
  | approve_near(Pair)

// A nudge is a traveler's correction of just one part, where `correct` changes two.
type Part = color | size | flight | day

type Steps = List<Step> where it.size <= 16

data ModelReport {
  id: Text,
  bag: Bag = black_bag,
  correction_count: Int = 0,
  entries: List<Text>,
  desk_entry_count: Int = 0,
  wrong_tries: Int = 0,
  is_asked: Bool = false,
  ending: Stage? = none,
}

fn ModelReport.entry_count(self) -> Int { @entries.size + @desk_entry_count }

data Model {
  reports: Map<(Who, Side), ModelReport> = Map(),
  introduced: List<Pair> = [],
  ruled_out: List<Pair> = [],
  disabled: List<Who> = [],
  handed_in: List<Who> = [],  // in the order of arrival
}

fn Model.report(self, who: Who, side: Side) -> edit ModelReport {
  @reports.get((who, side)) else never
}

fn Pair.at(self, side: Side) -> Who {
  if side is :held { @holder } else { @owner }
}

fn Pair.across_from(self, side: Side) -> Who {
  if side is :held { @owner } else { @holder }
}

fn Model.pair_of(self, who: Who, side: Side) -> Pair? {
  @introduced.first_where(it => it.at(side) == who)
}

fn Model.is_changeable(self, who: Who, side: Side) -> Bool {
  @report(who, side).ending is none and @pair_of(who, side) is none
}

fn Model.looks_alike(self, pair: Pair) -> Bool {
  @report(pair.holder, :held).bag == @report(pair.owner, :lost).bag
}

fn Model.is_suggested(self, pair: Pair) -> Bool { @looks_alike(pair) and @is_free(pair) }

fn Model.is_near_miss(self, pair: Pair) -> Bool {
  (ours, theirs) = (@report(pair.holder, :held).bag, @report(pair.owner, :lost).bag)
  differs = [ours.color != theirs.color, ours.size != theirs.size, ours.flight != theirs.flight]
  days_apart = (Int(ours.landed.day_number()) - theirs.landed.day_number()).abs()
  @handed_in.has(pair.holder) and differs.count(it => it) + days_apart == 1 and @is_free(pair)
}

fn Model.is_free(self, pair: Pair) -> Bool {
  pair.holder != pair.owner
    and @is_changeable(pair.holder, :held)
    and @is_changeable(pair.owner, :lost)
    and not @ruled_out.has(pair)
    and not @disabled.has(pair.owner)
}

// The introduction that a report has, unless its bag is back.
fn Model.handover(self, who: Who, side: Side) -> Pair? {
  if @report(who, side).ending is none { @pair_of(who, side) } else { none }
}

fn Model.is_handed_in(self, who: Who, side: Side) -> Bool { side is :held and @handed_in.has(who) }

// The handover that a report has, if its bag is waiting at the desk.
fn Model.collection(self, who: Who, side: Side) -> Pair? {
  pair = try @handover(who, side)
  if @handed_in.has(pair.holder) { pair } else { none }
}

fn Model.has_room(self, who: Who, side: Side) -> Bool {
  @report(who, side).ending is none and @report(who, side).entry_count() < 10
}

fn Model.is_correctable(self, who: Who, side: Side) -> Bool {
  @is_changeable(who, side) and @report(who, side).correction_count < 5
}

fn Model.allows(self, step: Step) -> Bool {
  match step {
    :approve(pair) | :rule_out(pair) => @is_suggested(pair)
    :reconsider(_) => true
    :call_off(pair) => @handover(pair.holder, :held) == pair
    :confirm(owner) => @handover(owner, :lost) is not none and @collection(owner, :lost) is none
    :reject(owner) => @handover(owner, :lost) is not none
    :ask(who, side) => @is_changeable(who, side) and @allows(:add(who, side))
    :add(who, side) => @has_room(who, side) and not @is_handed_in(who, side)
    :correct(who, side) | :nudge(who, side, _) =>
      @is_correctable(who, side) and not @is_handed_in(who, side)
    :withdraw(who, side) => @is_changeable(who, side) and not @is_handed_in(who, side)
    :close(who, side) => @is_changeable(who, side)
    :disable(_) | :enable(_) => true
    :hand_in(who) => @report(who, :held).ending is none and not @handed_in.has(who)
    :desk_add(who) => @has_room(who, :held) and @handed_in.has(who)
    :desk_correct(who) => @is_correctable(who, :held) and @handed_in.has(who)
    :right_code(who) | :wrong_code(who) =>
      @collection(who, :held) is not none and @report(who, :held).wrong_tries < 5
    :new_code(owner) => @collection(owner, :lost) is not none
    :approve_near(pair) => @is_near_miss(pair) and @is_correctable(pair.holder, :held)
  }
}

// The traveler who takes a step, unless the desk does.
fn Step.traveler(self) -> Who? {
  match self {
    :confirm(who) | :reject(who) | :add(who, _) | :correct(who, _) | :withdraw(who, _) => who
    :new_code(who) | :nudge(who, _, _) => who
    else => none
  }
}

fn Model.apply(edit self, step: Step) {
  match step {
    :approve(pair) => @introduced.push(pair)
    :reconsider(pair) => @ruled_out.retain(it => it != pair)
    :rule_out(pair) | :call_off(pair) => {
      @introduced.retain(it => it != pair)
      @ruled_out.push(pair)
      @report(pair.holder, :held).wrong_tries = 0
    }
    :reject(owner) => @apply(:call_off(@pair_of(owner, :lost) else never))
    :confirm(owner) => {
      pair = @pair_of(owner, :lost) else never
      for side in Side.all { @report(pair.at(side), side).ending = :returned }
    }
    :ask(who, side) => @report(who, side).is_asked = true
    :add(who, side) => {
      @report(who, side).entries.push(words_of(who, side))
      @report(who, side).is_asked = false
    }
    :correct(who, side) => @correct(who, side, repainted(@report(who, side).bag))
    :nudge(who, side, part) => @correct(who, side, nudged(@report(who, side).bag, part))
    :approve_near(pair) => {
      @correct(pair.holder, :held, copy @report(pair.owner, :lost).bag)
      @apply(:approve(pair))
    }
    :withdraw(who, side) => @report(who, side).ending = :withdrawn
    :close(who, side) => @report(who, side).ending = :closed
    :disable(who) => {
      @disabled.push(who)
      if @handover(who, :lost) is some(pair) { @apply(:call_off(pair)) }
    }
    :enable(who) => @disabled.retain(it => it != who)
    :hand_in(who) => {
      @handed_in.push(who)
      @report(who, :held).is_asked = false
    }
    :desk_add(who) => @report(who, :held).desk_entry_count += 1
    :desk_correct(who) => @apply(:correct(who, :held))
    :right_code(who) => @apply(:confirm((@pair_of(who, :held) else never).owner))
    :wrong_code(who) => @report(who, :held).wrong_tries += 1
    :new_code(owner) => @report((@pair_of(owner, :lost) else never).holder, :held).wrong_tries = 0
  }
}

fn Model.correct(edit self, who: Who, side: Side, take bag: Bag) {
  @report(who, side).bag = bag
  @report(who, side).correction_count += 1
}

fn words_of(who: Who, side: Side) -> EntryText { "Sticker {Int(who)}{Int(side)}" }

fn repainted(bag: Bag) -> Bag {
  if bag == black_bag { red_bag } else { black_bag }
}

fn nudged(bag: Bag, part: Part) -> Bag {
  match part {
    :color => Bag { ..bag, color: if bag.color is :black { :red } else { :black } }
    :size => Bag { ..bag, size: if bag.size is :medium { :large } else { :medium } }
    :flight => Bag {
      ..bag,
      flight: flight(if bag.flight == black_bag.flight { "AA6135" } else { "BA117" }),
    }
    :day => Bag { ..bag, landed: bag.landed.plus_days(-1) else never }
  }
}

data People { agent: TestClient, travelers: List<TestClient> }

fn People.client(self, who: Who) -> TestClient { @travelers[Int(who)] }

// Sends a step from a screen that's up to date, and returns whether it was accepted.
fn People.send(self, model: Model, step: Step) -> Bool {
  reply = match step {
    :approve(pair) => @agent.post_call(Server.decisions.approve(pairing(model, pair)))
    :rule_out(pair) => @agent.post_call(Server.decisions.rule_out(pairing(model, pair)))
    :reconsider(pair) => @agent.post_call(Server.decisions.reconsider(@decided(model, pair)))
    :call_off(pair) => @agent.post_call(Server.decisions.call_off(@decided(model, pair)))
    :confirm(who) => @client(who).post_call(confirming(@client(who), model.report(who, :lost).id))
    :reject(who) => @client(who).post_call(rejecting(@client(who), model.report(who, :lost).id))
    :ask(who, side) =>
      @agent.post_call(Server.descriptions.ask_for_more(model.report(who, side).id))
    :add(who, side) => @client(who)
      .post_call(Server.descriptions.add(model.report(who, side).id, words_of(who, side)))
    :correct(who, side) => {
      ModelReport { id, bag, .. } = model.report(who, side)
      @client(who).post_call(correcting(id, bag, repainted(bag)))
    }
    :withdraw(who, side) =>
      @client(who).post_call(withdrawing(model.report(who, side).id, model.report(who, side).bag))
    :close(who, side) =>
      @agent.post_call(closing(model.report(who, side).id, model.report(who, side).bag))
    :disable(who) => @agent.post_call(Server.people.set_disabled(id_of(@agent, who.name), true))
    :enable(who) => @agent.post_call(Server.people.set_disabled(id_of(@agent, who.name), false))
    :hand_in(who) =>
      @agent.post_call(handing_in(model.report(who, :held).id, model.report(who, :held).bag))
    :desk_add(who) =>
      @agent.post_call(Server.desk_bags.add_detail(model.report(who, :held).id, "A dent"))
    :desk_correct(who) => {
      ModelReport { id, bag, .. } = model.report(who, :held)
      @agent.post_call(correcting_at_desk(id, bag, repainted(bag)))
    }
    :right_code(who) | :wrong_code(who) => {
      code = @code_for(model, who) else "000000"
      typed = if step is :right_code(_) { code } else { wrong_code(code) }
      @agent.post_call(Server.collection.give_out(model.report(who, :held).id, typed))
    }
    :new_code(who) =>
      @client(who).post_call(Server.collection.new_code(model.report(who, :lost).id))
    :nudge(who, side, part) => {
      ModelReport { id, bag, .. } = model.report(who, side)
      @client(who).post_call(correcting(id, bag, nudged(bag, part)))
    }
    :approve_near(pair) =>
      @agent.post_call(Server.decisions.correct_and_approve(pairing(model, pair)))
  }

  // A 500 would mean that only a rule or a panic had stopped it.
  expect reply.status() < 500
  reply.status() == 200
}

// The code that the approved owner of this traveler's held bag is shown.
fn People.code_for(self, model: Model, holder: Who) -> Text? {
  owner = (try model.handover(holder, :held)).owner
  @client(owner).send(Server.my_bags.one(model.report(owner, :lost).id)).pickup?.code
}

fn ModelReport.version(self) -> Version {
  Version { id: @id, bag: @bag, revision: @entry_count() + @correction_count }
}

fn pairing(model: Model, pair: Pair) -> Seen<Pairing> {
  (held, lost) = (model.report(pair.holder, :held), model.report(pair.owner, :lost))
  Seen.of(Pairing { held: held.version(), lost: lost.version() })
}

// The model has no clock, so the time of a ruling or an approval comes from the screen.
fn People.decided(self, model: Model, pair: Pair) -> Seen<Pairing> {
  read = pairing(model, pair).value
  shown = @agent.send(Server.review.report(read.held.id))
  ruling = shown.ruled_out.first_where(it => it.comparison.lost.id == read.lost.id)
  Seen.of(Pairing { ..read, decided_at: ruling?.at else shown.approved?.at else Moment.epoch() })
}

fn check_screens(traveler: TestClient, who: Who, model: Model) {
  shown = traveler.send(Server.my_bags.list())
  expect shown.size == 2
  for mine in shown {
    (side, report) = (mine.side, model.report(who, mine.side))
    match_count = Who.all.count(
      other => model.is_suggested(
        if side is :held {
          Pair { holder: who, owner: other }
        } else {
          Pair { holder: other, owner: who }
        }
      )
    )

    collection = model.collection(who, side)
    partner = if collection is none {
      model.handover(who, side)?.across_from(side).name
    } else {
      none
    }

    stage: Stage = report.ending
      else if collection is not none {
        :awaiting_collection
      } else if partner is not none {
        :introduced
      } else if match_count > 0 {
        :suggested
      } else {
        :unmatched
      }

    expect (mine.bag, mine.description) == (report.bag, report.entries)
    expect mine.is_asked_for_more == report.is_asked
    expect (mine.stage, mine.match_count) == (stage, match_count)
    expect mine.ruled_out_count == model.ruled_out.count(pair => pair.at(side) == who)
    expect mine.partner?.name == partner
    expect mine.partner?.email == partner.map(name => "{name}@example.com")
    expect mine.is_handed_in == model.is_handed_in(who, side)
    is_locked = collection.map(pair => model.report(pair.holder, :held).wrong_tries == 5)
    expect mine.pickup?.is_locked == if side is :lost { is_locked } else { none }
  }

  drawings = traveler.post_call(Server.mix_ups.mine())
  met = Side.all.filter_map(side => {
    pair = try model.pair_of(who, side)
    if model.handed_in.has(pair.holder) { none } else { pair.across_from(side) }
  })

  expect Who.all.all(other => met.has(other) or not drawings.contains(other.name))
}

fn check_near_misses(agent: TestClient, model: Model) {
  pairs = Who.all.flat_map(holder => Who.all.map(owner => Pair { holder, owner }))
  for (who, side), report in model.reports {
    expected = pairs.filter(pair => pair.at(side) == who and model.is_near_miss(pair))
    expect agent.send(Server.review.report(report.id)).near_misses
        .map(it => pairing_of(it.comparison))
      == expected.map(pair => pairing(model, pair).value)
  }
}

fn check_rulings(agent: TestClient, model: Model) {
  for (who, side), report in model.reports {
    expected = model.ruled_out.filter(pair => pair.at(side) == who)
    if expected.is_empty() { continue }
    shown =
      agent.send(Server.review.report(report.id)).ruled_out.map(it => pairing_of(it.comparison))
    expect shown.size == expected.size
    expect expected.all(pair => shown.has(pairing(model, pair).value))
  }
}

fn check_steps(steps: [Step]) {
  play(() => {
    var people = People {
      agent: signed_in("admin"),
      travelers: Who.all.map(who => joined(who.name)),
    }

    var model = Model {}
    for who in Who.all {
      (detail, description) = (words_of(who, :held), words_of(who, :lost))
      model.reports[(who, :held)] = ModelReport {
        id: hold(people.client(who), black_bag, detail),
        entries: [detail],
      }

      model.reports[(who, :lost)] = ModelReport {
        id: lose(people.client(who), black_bag, description),
        entries: [description],
      }
    }

    for step in steps {
      // A disabled traveler is signed out, so they have no screen to take a step from.
      if step.traveler() is some(who) and model.disabled.has(who) { continue }
      expect people.send(model, step) == model.allows(step)
      if step is :enable(who) and model.disabled.has(who) {
        people.travelers[Int(who)] = signed_in(who.name)
      }

      if model.allows(step) { model.apply(step) }
      waiting = model.handed_in.map(who => model.report(who, :held)).filter(it => it.ending is none)
      expect people.agent.send(Server.desk.overview()).at_desk.map(it => it.id)
        == waiting.map(it => it.id)
      if not model.handed_in.is_empty() { check_near_misses(people.agent, model) }
      check_rulings(people.agent, model)
      for who in Who.all {
        if model.disabled.has(who) {
          expect people.client(who).send(Server.my_bags.list()) fails e and e.kind is :signed_out
        } else {
          check_screens(people.client(who), who, model)
        }
      }
    }
  })
}

// Drawn steps seldom get as far as a handover by themselves, so each run starts with two approvals.
test "the server accepts and shows just what a plain model does" (
  approved: (Pair, Pair),
  steps: Steps,
) {
  set_time_limit(5m)
  check_steps([Step.approve(approved.0), :approve(approved.1)] + steps)
}

test "the server does what the model does once bags have been handed in" (
  approved: Pair,
  handed_in: Who,
  steps: Steps,
) {
  set_time_limit(5m)
  check_steps([Step.approve(approved), :hand_in(approved.holder), :hand_in(handed_in)] + steps)
}

test "the server does what the model does once there are near misses" (
  pair: Pair,
  part: Part,
  side: Side,
  steps: Steps,
) {
  set_time_limit(5m)
  near: List<Step> = [:nudge(pair.at(side), side, part), :hand_in(pair.holder)]
  check_steps(near + steps + [Step.approve_near(pair)])
}

const tried = Pair { holder: :annika, owner: :bogdan }

test "the server does what the model does at each step on a match, in each of its states" {
  set_time_limit(5m)
  history: List<Step> = each(
    [],
    [:rule_out(tried)],
    [:approve(tried)],
    [:approve(tried), :confirm(:bogdan)],
    [:withdraw(:bogdan, :lost)],
    [:close(:annika, :held)],
    [:correct(:annika, :held)],
    [:rule_out(tried), :correct(:annika, :held)],
    [:disable(:bogdan)],
    [:approve(tried), :disable(:annika)],
    [:approve(tried), :disable(:bogdan)],
  )
  check_steps(history + [each_step()])
}

test "the server does what the model does at each step on a bag at the desk, in each state" {
  set_time_limit(5m)
  history: List<Step> = each(
    [],
    [:approve(tried)],
    [:approve(tried)] + List.filled(5, Step.wrong_code(:annika)),
    [:approve(tried), :right_code(:annika)],
    [:approve(tried), :disable(:bogdan)],
    [:close(:annika, :held)],
  )
  check_steps([Step.hand_in(:annika)] + history + [each_step()])
}

test "the server does what the model does at each step on a near miss, in each of its states" {
  set_time_limit(5m)
  near: List<Step> = [:nudge(:bogdan, :lost, :day), :hand_in(:annika)]
  history: List<Step> = each(near, [Step.rule_out(tried)] + near, near + [Step.approve_near(tried)])
  check_steps(history + [each_step(), :approve_near(tried)])
}

fn each_step() -> Step {
  (who, side) = each((Who.annika, Side.held), (Who.bogdan, Side.lost))
  each(
    :approve(tried),
    :rule_out(tried),
    :reconsider(tried),
    :call_off(tried),
    :confirm(who),
    :reject(who),
    :ask(who, side),
    :add(who, side),
    :correct(who, side),
    :withdraw(who, side),
    :close(who, side),
    :disable(who),
    :enable(who),
    :hand_in(who),
    :desk_add(who),
    :desk_correct(who),
    :right_code(who),
    :wrong_code(who),
    :new_code(who),
    :nudge(who, side, :day),
    :approve_near(tried),
  )
}
