// The card for a bag at the desk that nearly agrees with a lost one.
import locale
import widgets/dialog
import ../../share/bags { Bag }
import ../../src/near_misses { Difference }
import ../../src/review { NearMiss }
import ./comparison { BothSides, CardFooter, SharedCount, code_detail }
import ./reading { Decision }

pub view NearMissMatch(near_miss: NearMiss, on.decide: Decision) {
  live (label, ours) = part_of(near_miss.comparison.held.bag, near_miss.difference)
  live theirs = part_of(near_miss.comparison.lost.bag, near_miss.difference).1
  live owner = near_miss.comparison.lost.traveler

  action approve() {
    skip if running

    question = "Correct our bag from {@ours} to {@theirs}, and approve {@owner}?"
    if await dialog.confirm(question, code_detail, accept: "Yes, correct it and approve them") {
      await on.decide(:correct_and_approve)
    }
  }

  <article class="card stack near-miss">
    <h3>"{@label}: ours is {@ours}, theirs is {@theirs}"</h3>
    <BothSides comparison={near_miss.comparison}/>
    <CardFooter>
      <SharedCount comparison={near_miss.comparison}/>
      <button aria-label="Correct ours and approve {@owner}" on.click={approve()}>
        "Correct ours and approve"
      </button>
    </CardFooter>
  </article>
}

// The name of the part that differs, and what it is on this bag.
fn part_of(bag: Bag, difference: Difference) -> (Text, Text) {
  match difference {
    :color => ("Color", bag.color.label.lower_ascii())
    :size => ("Size", bag.size.label.lower_ascii())
    :flight => ("Flight", "{bag.flight}")
    :day => ("Day", locale.date(bag.landed, :month_and_day))
  }
}
