// The form with which an agent logs a bag that has been found.
import editing { Draft }
import locale
import router
import ../../src/desk_bags { FoundBag }
import ./bag_fields { BagFields }
import ./layout { Field, Shell }

view LogScreen() at "/log" in Shell {
  var today = locale.local_date(Clock.now())
  var draft = Draft<FoundBag>.blank().preset((edit found) => {
    if @today is some(day) { found.bag.landed.set(day) }
  })

  <title>"Log a found bag"</title>
  <main class="flow narrow">
    <h1>"Log a found bag"</h1>
    <form
      class="card"
      edits={edit @draft}
      key={1}
      on.submit={
        id = await Server.desk_bags.log(form)
        form.reset()
        router.push("/desk/{id}")
      }
    >
      <BagFields side={:held} bag={edit @draft.bag}/>
      <label>
        "What stands out on the outside?"
        <textarea rows="3" value={edit @draft.detail} required></textarea>
        <small>"No traveler sees this, or the shelf."</small>
      </label>
      <Field label="Shelf" value={edit @draft.shelf} autocomplete="off" required/>
      <footer>
        <button type="button" on.click={router.push("/desk")}>"Cancel"</button>
        <button class="primary">"Log this bag"</button>
      </footer>
    </form>
  </main>
}
