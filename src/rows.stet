// The rows that the server saves, and the keys that each is found by.
part of state

// A form shows the message that follows each `where`.
pub type UserName = Text
  where not it.is_blank() and it.char_count() <= 100, "Enter a name of up to 100 characters."

// One part of a holder's detail, or of a claimant's description.
pub type EntryText = Text
  where not it.is_blank() and it.char_count() <= 500,
    "Describe the outside of the bag, in up to 500 characters."

pub type Phone = Text
  where phones.is_blank_or_phone(it), "Enter a phone number, such as +44 20 7946 0123."

pub type Whereabouts = Text where it.char_count() <= 200, "Keep this to 200 characters."

pub type Shelf = Text
  where not it.is_blank() and it.char_count() <= 40, "Enter a shelf, in up to 40 characters."

pub data Contact { email: Text, phone: Phone, whereabouts: Whereabouts }

pub type Outcome = returned | withdrawn | closed

// `given_out_by` is the agent's id, if the bag was collected from the desk.
pub data Ending { outcome: Outcome, at: Moment, given_out_by: Text? = none }

// Enough to put right each of a bag's four parts in turn, but not to search for someone else's bag.
pub const max_corrections = 5

// What a report said before each of its corrections, from the first.
pub type EarlierBags = List<Bag> where it.size <= max_corrections

// An agent's taking a bag in at the desk.
pub data Arrival { agent_id: Text, at: Moment }

// A report is *under way* until it has an ending.
pub data Report {
  traveler_id: Text?,  // none for a bag that an agent logged
  side: Side,
  bag: Bag,
  earlier_bags: EarlierBags = [],
  filed_at: Moment,
  is_asked_for_more: Bool = false,
  ending: Ending? = none,
  arrival: Arrival? = none,
}

// This stays true once the report has ended.
pub fn Report.came_to_desk(self) -> Bool { @arrival is not none }

pub data ReportIndexes {
  traveler: store.Index<Text>,
  held_on: store.Index<time.Date>,  // the held bags, by the day that they landed
  returned: store.Index<Moment>,    // the lost bags that are back

  // These have only the reports that are under way.
  under_way: store.Index<Moment>,
  look: store.Index<LookKey>,
  day: store.Index<(Text, Int)>,  // by side and day number, without the bags that travelers keep
}

pub ReportIndexes is store.Indexes<Text, Report> {
  fn add_keys(edit self, _id: Text, report: Report) {
    if report.traveler_id is some(traveler_id) { @traveler.add(traveler_id) }
    if report.side is :held { @held_on.add(report.bag.landed) }
    if report.ending is some(ending) {
      if ending.outcome is :returned and report.side is :lost { @returned.add(ending.at) }
      return
    }

    @under_way.add(report.filed_at)
    @look.add(look_key(report.bag, report.side))
    if report.side is :lost or report.came_to_desk() {
      @day.add((report.side.name, report.bag.landed.day_number()))
    }
  }
}

pub type LookKey = (Text, time.Date, Text, Text, Text)

pub fn look_key(bag: Bag, side: Side) -> LookKey {
  (bag.flight.code, bag.landed, bag.color.name, bag.size.name, side.name)
}

// An agent's approval of the traveler who filed `lost_id` as a held bag's owner.
pub data Introduction { lost_id: Text, agent_id: Text, at: Moment }

pub data IntroductionIndexes { lost: store.Index<Text> }

pub IntroductionIndexes is store.Indexes<Text, Introduction> {
  fn add_keys(edit self, _held_id: Text, introduction: Introduction) {
    @lost.add(introduction.lost_id)
  }
}

// What an owner gives at the counter. It's shown with six digits.
pub const code_count = 1_000_000
pub type Code = Int where 0 <= it < code_count

const max_wrong_tries = 5

// All that the desk may know of a code.
pub data CodeStatus { wrong_tries: Int = 0, is_used: Bool = false }

pub fn CodeStatus.tries_left(self) -> Int { max_wrong_tries - @wrong_tries }
pub fn CodeStatus.is_locked(self) -> Bool { @wrong_tries >= max_wrong_tries }

data SavedCode { digits: Code, status: CodeStatus = CodeStatus {} }

// A finding that a held bag isn't a claimant's. It's made by an agent, or by that claimant.
pub data Ruling { by_id: Text, at: Moment }

// This is none if the server made it as it started, in `disabling.catch_up`. Such a change has no
// caller, so the id that it saves is empty.
pub fn Ruling.author_id(self) -> Text? {
  if @by_id.is_empty() { none } else { @by_id }
}

pub data RulingIndexes { report: store.Index<Text> }

pub RulingIndexes is store.Indexes<(Text, Text), Ruling> {
  fn add_keys(edit self, ids: (Text, Text), _ruling: Ruling) {
    @report.add(ids.0)
    @report.add(ids.1)
  }
}

// Where a mail comes among its report's: its notice's id, and then when it was queued, which orders
// those that have no id.
pub type MailPlace = (Text, Moment)
