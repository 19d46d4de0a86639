// A traveler's first screen, which has each bag that they've reported.
import ../../src/my_bags
import ./layout { Shell }
import ./report_card { ReportCard }
import ./suitcase { Suitcase }

view MyBagsScreen() at "/" in Shell {
  live mine = await Server.my_bags.list()

  <title>"My bags"</title>
  <main class="flow">
    <header><h1>"My bags"</h1></header>
    if @mine.is_empty() {
      <div class="empty">
        <Suitcase color={:yellow} size={:large}/>
        <h2>"Missing a bag, or holding someone else's?"</h2>
        <p>"Tell us the flight, the color and the size, and we'll look for the other traveler."</p>
        <a class="button primary" href="/report">"Report a bag"</a>
      </div>
    }
    <div class="halves">
      for report in @mine { <ReportCard report={report}/> }
    </div>
  </main>
}
