// The forms for correcting a report's flight, color or size.
import calls { Edit }
import editing { Draft }
import router
import ../../share/bags { Bag, Side }
import ../../src/desk_bags
import ../../src/my_bags
import ../../src/reports
import ../../src/review
import ./bag_fields { BagFields }
import ./layout { Shell }

view CorrectScreen(id: Text) at "/correct/{id}" in Shell {
  live report = await Server.my_bags.one(id)

  <title>"Correct a report"</title>
  <CorrectionForm
    heading="Correct the bag that you {if @report.side is :lost { "lost" } else { "took" }}"
    id={id}
    side={@report.side}
    bag={@report.bag}
    back="/"
    on.save={_ = await Server.reports.correct(id, value)}
  />
}

view DeskCorrectScreen(id: Text) at "/desk/{id}/correct" in Shell {
  live report = await Server.review.report(id)

  <title>"Correct a bag at the desk"</title>
  <CorrectionForm
    heading="Correct a bag at the desk"
    id={id}
    side={:held}
    bag={@report.bag}
    back="/desk/{id}"
    on.save={_ = await Server.desk_bags.correct(id, value)}
  />
}

// Saving and canceling both lead to `back`.
view CorrectionForm(heading: Str, id: Text, side: Side, bag: Bag, back: Href, on.save: Edit<Bag>) {
  var draft = Draft.of(bag)

  <main class="flow narrow">
    <h1>{heading}</h1>
    <form
      class="card"
      edits={edit @draft}
      key={id}
      on.submit={
        await on.save(form)
        router.push(back)
      }
    >
      <BagFields side={side} bag={edit @draft}/>
      <footer>
        <button type="button" on.click={router.push(back)}>"Cancel"</button>
        <button class="primary">"Save"</button>
      </footer>
    </form>
  </main>
}
