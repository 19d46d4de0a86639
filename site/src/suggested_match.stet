// The card for a match that the app suggests.
import widgets/dialog
import ../../src/review { Comparison }
import ./comparison { BothSides, CardFooter, SharedCount, code_detail }
import ./reading { Decision }
import ./statement { AskForMore }

pub view SuggestedMatch(comparison: Comparison, on.decide: Decision) {
  live both = "{comparison.held.traveler} and {comparison.lost.traveler}"
  live owner = comparison.lost.traveler

  action approve() {
    skip if running

    is_sure = if comparison.held.came_to_desk {
      await dialog.confirm(
        "Approve {@owner} as this bag's owner?",
        code_detail,
        accept: "Yes, approve them",
      )
    } else {
      detail = "Each will see the other's name and contact information."
      await dialog.confirm("Introduce {@both}?", detail, accept: "Yes, introduce them")
    }

    if is_sure { await on.decide(:approve) }
  }

  <article class="card stack suggested">
    <BothSides comparison={comparison} below_entries={AskForMore}/>
    <CardFooter>
      <SharedCount comparison={comparison}/>
      <button aria-label="Rule out {@both}" on.click={await on.decide(:rule_out)}>
        "Not a match"
      </button>
      if comparison.held.came_to_desk {
        <button class="primary" aria-label="Approve {@owner} as the owner" on.click={approve()}>
          "Approve as the owner"
        </button>
      } else {
        <button class="primary" aria-label="Introduce {@both}" on.click={approve()}>
          "Introduce them"
        </button>
      }
    </CardFooter>
  </article>
}
