// The desk's first screen, which has the work that's waiting.
import icons { Icon }
import locale
import widgets/relative_time { RelativeTime }
import ../../src/desk { QueuedBag }
import ./layout { Shell }
import ./mix_up_card { MixUpCard }
import ./shelf_list { ShelfList }
import ./suitcase { Suitcase }

view DeskScreen() at "/desk" in Shell {
  live work = await Server.desk.overview()

  <title>"Luggage desk"</title>
  <main class="flow">
    <header>
      <h1>"Luggage desk"</h1>
      <a class="button primary" href="/log"><Icon name={icons.circle_plus}/>"Log a found bag"</a>
    </header>
    <dl class="stats">
      <div><dt>"Bags to compare"</dt><dd>"{@work.to_compare.size}"</dd></div>
      <div><dt>"Being handed over"</dt><dd>"{@work.handovers.size}"</dd></div>
      <div><dt>"Reports with no match"</dt><dd>"{@work.unmatched_count}"</dd></div>
      <div><dt>"Back home in the last 7 days"</dt><dd>"{@work.returned_this_week}"</dd></div>
    </dl>
    for day in @work.crowded_days {
      <p class="alert warning">
        "Too many bags from {locale.date(day, :month_and_day)} look alike to draw all their swaps and chains. You can still compare each one below."
      </p>
    }
    if not @work.mix_ups.is_empty() {
      <section>
        <h2>"Swaps and chains"</h2>
        <div class="mix-ups">
          for i, mix_up in @work.mix_ups key i { <MixUpCard mix_up={mix_up}/> }
        </div>
      </section>
    }
    <section class="to-compare">
      <h2>"Ready to compare"</h2>
      if @work.to_compare.is_empty() {
        <p class="empty">
          "A bag appears here when someone has lost one like it, from the same flight."
        </p>
      }
      <ul class="list">
        for queued in @work.to_compare {
          others: List<Text> = if queued.has_more_claimants { ["someone else"] } else { [] }
          claimants = locale.list(queued.claimants + others, :disjunction)
          place: Text = if queued.is_at_desk {
            "It's at the desk"
          } else {
            "{queued.holder} has it"
          }
          <QueueRow queued={queued} note="{place}. It may belong to {claimants}."/>
        }
      </ul>
    </section>
    if not @work.handovers.is_empty() {
      <section class="handovers">
        <h2>"Waiting for the owner to confirm"</h2>
        <ul class="list">
          for queued in @work.handovers {
            owner = locale.list(queued.claimants)
            note = if queued.is_at_desk {
              "It's at the desk, for {owner} to collect."
            } else {
              "{queued.holder} has been introduced to {owner}."
            }
            <QueueRow queued={queued} note={note}/>
          }
        </ul>
      </section>
    }
    <section class="at-desk"><h2>"At the desk"</h2><ShelfList bags={@work.at_desk}/></section>
  </main>
}

view QueueRow(queued: QueuedBag, note: Str) {
  <li>
    <Suitcase color={queued.bag.color} size={queued.bag.size}/>
    <div>
      <a href="/desk/{queued.id}">"{queued.bag.title()} · {queued.bag.flight}"</a>
      <span class="muted">" · {locale.date(queued.bag.landed, :month_and_day)}"</span>
      <small>{note}</small>
    </div>
    <RelativeTime class="muted wide-only" at={queued.since} is_past={true}/>
  </li>
}
