// Where an agent compares one report with each that it may match.
import ../../src/review
import ./comparison { ApprovedMatch, RuledOutMatch, StatementText, SuggestedMatch }
import ./layout { Shell }
import ./progress { StageBadge }
import ./suitcase { BagHeading }

view ReviewScreen(id: Text) at "/desk/{id}" in Shell {
  live report = await Server.review.report(id)
  live verb = if @report.side is :lost { "Lost" } else { "Held" }

  <title>{@report.bag.title()}</title>
  <main class="flow">
    <header class={@report.side.name}>
      <BagHeading bag={@report.bag} label="{@verb} by {@report.subject.traveler}"/>
      <StageBadge stage={@report.stage}/>
    </header>
    if @report.approved is some(approved) {
      <ApprovedMatch approved={approved} is_returned={@report.stage is :returned}/>
    } else if @report.suggested.is_empty() {
      <div class="card"><StatementText side={@report.side} statement={@report.subject}/></div>
    }
    for comparison in @report.suggested key (comparison.held.id, comparison.lost.id) {
      <SuggestedMatch comparison={comparison}/>
    }
    if not @report.ruled_out.is_empty() { <h2>"Ruled out"</h2> }
    for decided in @report.ruled_out key (decided.comparison.held.id, decided.comparison.lost.id) {
      <RuledOutMatch ruled_out={decided} may_reconsider={not @report.stage.is_ended}/>
    }
  </main>
}
