// The forms for correcting a report's flight, color or size.
import editing { Draft }
import router
import ../../src/desk_bags
import ../../src/my_bags
import ../../src/reports
import ../../src/review
import ./bag_fields { BagFields }
import ./layout { Shell }

view CorrectScreen(id: Text) at "/correct/{id}" in Shell {
  live report = await Server.my_bags.one(id)
  var draft = Draft.of(@report.bag)

  <title>"Correct a report"</title>
  <main class="flow narrow">
    <h1>
      if @report.side is :lost {
        "Correct the bag that you lost"
      } else {
        "Correct the bag that you took"
      }
    </h1>
    <form
      class="card"
      edits={edit @draft}
      key={id}
      on.submit={
        await Server.reports.correct(id, form)
        router.push("/")
      }
    >
      <BagFields side={@report.side} bag={edit @draft}/>
      <footer>
        <button type="button" on.click={router.push("/")}>"Cancel"</button>
        <button class="primary">"Save"</button>
      </footer>
    </form>
  </main>
}

view DeskCorrectScreen(id: Text) at "/desk/{id}/correct" in Shell {
  live report = await Server.review.report(id)
  var draft = Draft.of(@report.bag)

  <title>"Correct a bag at the desk"</title>
  <main class="flow narrow">
    <h1>"Correct a bag at the desk"</h1>
    <form
      class="card"
      edits={edit @draft}
      key={id}
      on.submit={
        await Server.desk_bags.correct(id, form)
        router.push("/desk/{id}")
      }
    >
      <BagFields side={:held} bag={edit @draft}/>
      <footer>
        <button type="button" on.click={router.push("/desk/{id}")}>"Cancel"</button>
        <button class="primary">"Save"</button>
      </footer>
    </form>
  </main>
}
