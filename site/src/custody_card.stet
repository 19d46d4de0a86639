// What an agent sees of a bag that came to the desk, and can do with it there.
import editing { Draft }
import locale
import widgets/toasts
import ../../src/collection
import ../../src/descriptions { EntryText }
import ../../src/desk_bags { Shelf }
import ../../src/review { Custody, Receipt }
import ../../share/stages { Stage }
import ./layout { Field }

pub view CustodyCard(id: Text, custody: Custody, stage: Stage, on.add_detail: EntryText) {
  <div class="card stack custody">
    <ul class="receipts muted">
      <ReceiptLine verb="Taken in" receipt={custody.taken_in}/>
      if custody.given_out is some(receipt) { <ReceiptLine verb="Given out" receipt={receipt}/> }
    </ul>
    if stage.is_ended {
      // An agent who has just typed the right code still has to fetch the bag.
      <p>"Its last shelf was " <strong>{custody.shelf}</strong></p>
    } else {
      if custody.tries_left is some(tries_left) { <CodeForm id={id} tries_left={tries_left}/> }
      <div class="halves">
        <ShelfForm id={id} shelf={custody.shelf}/>
        <DetailForm on.add={await on.add_detail(value)}/>
      </div>
    }
  </div>
}

view ReceiptLine(verb: Str, receipt: Receipt) {
  <li>"{verb} by {receipt.agent} · {locale.date_time(receipt.at)}"</li>
}

view CodeForm(id: Text, tries_left: Int) {
  <form
    class="code-form"
    data-never-store=""
    on.submit={
      attempt = await Server.collection.give_out(id, form)
      form.reset()
      if attempt is :wrong {
        toasts.show("That code is wrong. Don't give the bag out.", kind: :error)
      } else {
        toasts.show("That code is right. Give the bag to its owner.", kind: :success)
      }
    }
  >
    <Field label="The owner's code" name="code" inputmode="numeric" autocomplete="off" required/>
    if tries_left == 0 {
      <p class="alert danger">
        "This code is locked, after too many wrong tries. The owner can get a new one on their page."
      </p>
    } else {
      <p class="muted">"{tries_left.with_noun("try", "tries")} left"</p>
    }
    <button class="primary">"Give it out"</button>
  </form>
}

view ShelfForm(id: Text, shelf: Shelf) {
  var draft = Draft.of(shelf)

  <form
    edits={edit @draft}
    key={id}
    on.submit={
      await Server.desk_bags.change_shelf(id, form)
      toasts.show("The shelf is saved.", kind: :success)
    }
  >
    <Field label="Shelf" value={edit @draft} autocomplete="off" required/>
    <button>"Change shelf"</button>
  </form>
}

view DetailForm(on.add: EntryText) {
  fn add(text: EntryText) { await on.add(text) }

  <form
    on.submit={
      await add(form)
      form.reset()
    }
  >
    <label>
      "What else is on the outside?" <textarea name="text" required></textarea>
    </label>
    <button>"Add detail"</button>
  </form>
}
