// The card for a match that an agent has approved.
import widgets/dialog
import ../../src/review { Decided }
import ./comparison { BothSides, CardFooter, Signature }
import ./reading { Decision }

pub view ApprovedMatch(approved: Decided, is_returned: Bool, on.decide: Decision) {
  action call_off() {
    skip if running

    detail = if approved.comparison.held.came_to_desk {
      "Both reports will be open again. The code will stop working, and the bag stays at the desk."
    } else {
      "Both reports will be open again. Each traveler may have noted the other's contact information."
    }

    if await dialog.confirm(
      "Call off this introduction?",
      detail,
      accept: "Yes, call it off",
      is_destructive: true,
    ) {
      await on.decide(:call_off)
    }
  }

  <article class="card stack approved">
    <BothSides comparison={approved.comparison}/>
    <CardFooter>
      <Signature verb="Approved" decided={approved} class="status success"/>
      if not is_returned { <button on.click={call_off()}>"Call it off"</button> }
    </CardFooter>
  </article>
}
