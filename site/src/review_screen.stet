// Where an agent compares one report with each that it may match.
import calls
import widgets/dialog
import ../../src/desk_bags
import ../../src/reports { ReportSeen }
import ../../src/review { Review }
import ./approved_match { ApprovedMatch }
import ./custody_card { CustodyCard }
import ./layout { Field, Shell }
import ./mix_up_card { MixUpCard }
import ./near_miss_match { NearMissMatch }
import ./progress { StageBadge }
import ./reading { reading }
import ./ruled_out_match { RuledOutMatch }
import ./statement { AskForMore, StatementText }
import ./suggested_match { SuggestedMatch }
import ./suitcase { BagHeading }

view ReviewScreen(id: Text) at "/desk/{id}" in Shell {
  live report = await Server.review.report(id)
  live memory = reading(@report)
  live verb = match @report.custody?.was_handed_in {
    some(true) => "Handed in"
    some(false) => "Logged"
    none => if @report.side is :lost { "Lost" } else { "Held" }
  }

  <title>{@report.bag.title()}</title>
  <main class="flow">
    <header class={@report.side.name}>
      <BagHeading bag={@report.bag} label="{@verb} by {@report.subject.traveler}"/>
      <div class="row end">
        <StageBadge stage={@report.stage}/>
        if @report.side is :held and @report.custody is none and not @report.stage.is_ended {
          <HandInButton
            report={ReportSeen { id, bag: @report.bag }}
            holder={@report.subject.traveler}
          />
        }
        if @report.side is :lost
            and @report.stage is :awaiting_collection
            and @report.approved is some(approved) {
          <a class="button primary" href="/desk/{approved.comparison.held.id}">
            "Give the bag out"
          </a>
        }
        if @report.stage is :unmatched | :suggested {
          if @report.custody is not none {
            <a class="button" href="/desk/{id}/correct">"Correct"</a>
          }
          <CloseButton report={ReportSeen { id, bag: @report.bag }}/>
        }
      </div>
    </header>
    <div class="review">
      <div class="stack">
        if @report.custody is some(custody) {
          <CustodyCard
            id={id}
            custody={custody}
            stage={@report.stage}
            on.add_detail={await @memory.add_detail(value)}
          />
        }
        <Matches report={@report} memory={@memory}/>
      </div>
      if @report.mix_up is some(mix_up) { <MixUpCard mix_up={mix_up}/> }
    </div>
  </main>
}

view Matches(report: Review, memory: reading) {
  if report.approved is some(approved) {
    <ApprovedMatch
      approved={approved}
      is_returned={report.stage is :returned}
      on.decide={await memory.decide(value, approved.comparison)}
    />
  } else if report.suggested.is_empty() {
    <div class="card">
      <StatementText side={report.side} statement={report.subject}>
        view below_entries(statement) {
          if not report.stage.is_ended { <AskForMore statement={statement}/> }
        }
      </StatementText>
    </div>
  }
  for comparison in report.suggested key (comparison.held.id, comparison.lost.id) {
    <SuggestedMatch comparison={comparison} on.decide={await memory.decide(value, comparison)}/>
  }
  if report.unshown_count > 0 {
    <p class="alert">
      "{report.unshown_count.with_noun("more match has", "more matches have")} no more words in common than these. Rule some out to see the rest."
    </p>
  }
  if not report.near_misses.is_empty() { <h2>"Near misses"</h2> }
  for near in report.near_misses key (near.comparison.held.id, near.comparison.lost.id) {
    <NearMissMatch near_miss={near} on.decide={await memory.decide(value, near.comparison)}/>
  }
  if report.unshown_near_miss_count > 0 {
    <p class="alert">
      "{report.unshown_near_miss_count.with_noun("more near miss has", "more near misses have")} no more words in common than these."
    </p>
  }
  if not report.ruled_out.is_empty() { <h2>"Ruled out"</h2> }
  for decided in report.ruled_out key (decided.comparison.held.id, decided.comparison.lost.id) {
    <RuledOutMatch
      ruled_out={decided}
      may_reconsider={not report.stage.is_ended}
      on.decide={await memory.decide(value, decided.comparison)}
    />
  }
}

view HandInButton(report: ReportSeen, holder: Str) {
  live decision = calls.deciding_on(report)
  var is_asking = false

  <button on.click={@is_asking = true}>"Mark as handed in"</button>
  if @is_asking {
    <dialog.Dialog aria-label="Mark as handed in" on.close={@is_asking = false}>
      <form on.submit={await Server.desk_bags.hand_in(@decision.seen, form)}>
        <h2>"Has {holder} handed this bag in?"</h2>
        <p>
          "This can't be undone. They'll be mailed a receipt, and its owner will collect it here."
        </p>
        <Field label="Shelf" name="shelf" autocomplete="off" required/>
        <footer>
          <button type="button" on.click={@is_asking = false}>"Cancel"</button>
          <button class="primary">"Yes, it's at the desk"</button>
        </footer>
      </form>
    </dialog.Dialog>
  }
}

view CloseButton(report: ReportSeen) {
  live decision = calls.deciding_on(report)

  action close() {
    skip if running

    detail =
      "Do this for a duplicate, or a bag that has turned up some other way. It can't be undone."
    if await dialog.confirm(
      "Close this report?",
      detail,
      accept: "Yes, close it",
      is_destructive: true,
    ) {
      await Server.reports.close(@decision.seen)
    }
  }

  <button on.click={close()}>"Close report"</button>
}
