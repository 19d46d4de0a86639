// The form for correcting a report's flight, color or size.
import editing { Draft }
import router
import ../../src/my_bags
import ../../src/reports
import ./bag_fields { ColorPicker, SizePicker }
import ./layout { Field, Shell }

view CorrectScreen(id: Text) at "/correct/{id}" in Shell {
  live report = await Server.my_bags.one(id)
  var draft = Draft.of(@report.bag)

  <title>"Correct a report"</title>
  <main class="flow narrow">
    <h1>
      if @report.side is :lost {
        "Correct the bag that you lost"
      } else {
        "Correct the bag that you took"
      }
    </h1>
    <form
      class="card"
      edits={edit @draft}
      key={id}
      on.submit={
        await Server.reports.correct(id, form)
        router.push("/")
      }
    >
      <Field label="Flight number" value={edit @draft.flight} required/>
      <Field label="Day it landed" type="date" value={edit @draft.landed} required/>
      <ColorPicker side={@report.side} color={edit @draft.color}/>
      <SizePicker side={@report.side} size={edit @draft.size} color={@draft.color.value()}/>
      <footer>
        <button type="button" on.click={router.push("/")}>"Cancel"</button>
        <button class="primary">"Save"</button>
      </footer>
    </form>
  </main>
}
