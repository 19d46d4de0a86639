// The form for correcting a report's flight, color or size.
import editing { Draft }
import router
import ../../src/my_bags
import ../../src/reports
import ./bag_fields { BagFields }
import ./layout { Shell }

view CorrectScreen(id: Text) at "/correct/{id}" in Shell {
  live report = await Server.my_bags.one(id)
  var draft = Draft.of(@report.bag)

  <title>"Correct a report"</title>
  <main class="flow narrow">
    <h1>
      if @report.side is :lost {
        "Correct the bag that you lost"
      } else {
        "Correct the bag that you took"
      }
    </h1>
    <form
      class="card"
      edits={edit @draft}
      key={id}
      on.submit={
        await Server.reports.correct(id, form)
        router.push("/")
      }
    >
      <BagFields side={@report.side} bag={edit @draft}/>
      <footer>
        <button type="button" on.click={router.push("/")}>"Cancel"</button>
        <button class="primary">"Save"</button>
      </footer>
    </form>
  </main>
}
