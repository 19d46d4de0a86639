// What an agent sees of a bag that came to the desk, and can do with it there.
import editing { Draft }
import locale
import widgets/toasts
import ../../src/desk_bags { Shelf }
import ../../src/review { Custody, Receipt }
import ../../share/stages { Stage }
import ./layout { Field }

pub view CustodyCard(id: Text, custody: Custody, stage: Stage) {
  <div class="card stack custody">
    <ul class="receipts muted"><ReceiptLine verb="Taken in" receipt={custody.taken_in}/></ul>
    if not stage.is_ended {
      <div class="halves">
        <ShelfForm id={id} shelf={custody.shelf}/>
        <DetailForm id={id}/>
      </div>
    }
  </div>
}

view ReceiptLine(verb: Str, receipt: Receipt) {
  <li>"{verb} by {receipt.agent} · {locale.date_time(receipt.at)}"</li>
}

view ShelfForm(id: Text, shelf: Shelf) {
  var draft = Draft.of(shelf)

  <form
    edits={edit @draft}
    key={id}
    on.submit={
      await Server.desk_bags.change_shelf(id, form)
      toasts.show("The shelf is saved.", kind: :success)
    }
  >
    <Field label="Shelf" value={edit @draft} autocomplete="off" required/>
    <button>"Change shelf"</button>
  </form>
}

view DetailForm(id: Text) {
  <form
    on.submit={
      await Server.desk_bags.add_detail(id, form)
      form.reset()
    }
  >
    <label>
      "What else is on the outside?" <textarea name="text" rows="1" required></textarea>
    </label>
    <button>"Add detail"</button>
  </form>
}
