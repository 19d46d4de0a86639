// The mail that travelers get about their bags. Its words are typed out here, and not taken from
// news.stet, so that a slip there is noticed.
import server/scenarios { Checkpoint, wait }

pub const introduced_mail = "The desk has introduced you to another traveler."
pub const called_off_mail = "An introduction has been called off."
pub const asked_for_more_mail = "The desk needs more detail about a bag."
pub const returned_mail = "The bag that you took is back with its owner."
pub const closed_mail = "The desk has closed your report."
pub const handed_in_mail = "The desk has the bag that you handed in."
pub const ready_to_collect_mail = "Your bag is at the luggage desk."

// The first line of each mail that someone has been sent.
pub fn mailed(name: Str, since: Checkpoint) -> List<Text> {
  wait(10s)
  since.outgoing_calls("MAIL {name}@example.com").map(call => copy call.body.lines()[0])
}

// Each line that isn't blank, in the first mail that someone has been sent.
pub fn first_mail(name: Str, since: Checkpoint) -> List<Text> {
  wait(10s)
  since.outgoing_calls("MAIL {name}@example.com")[0].body
    .lines()
    .filter(line => not line.is_blank())
    .map(line => Text(line))
}

pub fn mail_about_black_bag(first_line: Str) -> List<Text> {
  [
    first_line,
    "This is about the medium black bag from BA 117. Sign in to see more:",
    "https://app.example",
  ]
}
