// The form for reporting a lost bag, a bag that was taken by mistake, or both.
import editing { Draft }
import locale
import router
import ../../share/bags { Side }
import ../../src/my_bags
import ../../src/reports { Filing, Look }
import ./bag_fields { ColorPicker, SizePicker }
import ./layout { Field, Shell }

view ReportScreen() at "/report" in Shell {
  live mine = await Server.my_bags.list()
  var today = locale.local_date(Clock.now())
  var draft = Draft<Filing>.blank().preset((edit filing) => {
    if @today is some(day) { filing.landed.set(day) }

    // A second report is usually the other half of the first, and has to be for the same day.
    if @mine.last_where(report => not report.stage.is_ended) is some(latest) {
      filing.flight.set(latest.bag.flight)
      filing.landed.set(latest.bag.landed)
      if latest.side is :lost { return filing.held.switch(true) }
    }

    filing.lost.switch(true)
  })

  <title>"Report a bag"</title>
  <main class="flow">
    <header>
      <hgroup>
        <h1>"Report a bag"</h1>
        <p>"If you left with the wrong one, tell us about both. That's how we spot a swap."</p>
      </hgroup>
    </header>
    <form
      edits={edit @draft}
      key={1}
      on.submit={
        _ = await Server.reports.file(form)
        form.reset()
        router.push("/")
      }
    >
      <div class="card halves">
        <Field label="Flight number" value={edit @draft.flight} placeholder="BA 117" required/>
        <Field label="Day it landed" type="date" value={edit @draft.landed} required/>
      </div>
      <div class="halves">
        <div class="card stack lost">
          <label class="choice">
            <input type="checkbox" checked={edit @draft.lost}/>
            "My bag is missing"
          </label>
          if @draft.lost.is_on() { <LookFields side={:lost} look={edit @draft.lost}/> }
        </div>
        <div class="card stack held">
          <label class="choice">
            <input
              type="checkbox"
              checked={edit @draft.held}
              on.change={@draft.held_flight.set(none)}
            />
            "I took a bag that isn't mine"
          </label>
          if @draft.held.is_on() {
            <LookFields side={:held} look={edit @draft.held}/>
            <Field
              label="Flight on its tag, if that's a different one"
              value={edit @draft.held_flight}
            />
          }
        </div>
      </div>
      <footer><button class="primary">"Send report"</button></footer>
    </form>
  </main>
}

view LookFields(side: Side, edit look: Draft<Look?>) {
  <ColorPicker side={side} color={edit @look.color}/>
  <SizePicker side={side} size={edit @look.size} color={@look.color.value()}/>
  <label>
    {question(side)}
    <textarea rows="3" value={edit @look.description} required></textarea>
    <small>{advice(side)}</small>
  </label>
}

table question(side: Side) -> Str {
  :lost => "What's on the outside that only you would know?"
  :held => "What stands out on the outside?"
}

table advice(side: Side) -> Str {
  :lost => "Think of ribbons, stickers, straps and dents. A desk agent compares this with what the holder sees."
  :held => "Look for a ribbon, a sticker or a dent, and don't open the bag. Whoever claims it never sees this."
}
