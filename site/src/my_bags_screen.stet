// A traveler's first screen, which has each bag that they've reported.
import locale
import router
import ../../share/bags { Side }
import ../../src/account
import ../../src/contacts
import ../../src/mix_ups
import ../../src/my_bags { MyReport }
import ./contact_cards { ReachForm }
import ./layout { Shell }
import ./mix_up_card { MixUpCard }
import ./progress { StageBadge }
import ./report_card { ReportCard }
import ./suitcase { Suitcase }

view MyBagsScreen() at "/" in Shell {
  live mine = await Server.my_bags.list()
  live under_way = @mine.filter(report => not report.stage.is_ended)
  live ended = @mine.filter(report => report.stage.is_ended).reversed()
  live my_mix_ups = await Server.mix_ups.mine()
  live reach = await Server.contacts.mine()
  live is_staff = await Server.account.is_staff()

  // An agent only has bags here if an earlier release promoted them after they'd filed.
  task go_to_desk {
    if @is_staff and @mine.is_empty() { router.replace("/desk") }
  }

  <title>"My bags"</title>
  <main class="flow">
    <header><h1>"My bags"</h1></header>
    if @under_way.is_empty() and not @is_staff {
      <div class="empty">
        <Suitcase color={:yellow} size={:large}/>
        <h2>"Missing a bag, or holding someone else's?"</h2>
        <p>"Tell us the flight, the color and the size, and we'll look for the other traveler."</p>
        <a class="button primary" href="/report">"Report a bag"</a>
      </div>
    }
    <div class="halves">
      for report in @under_way { <ReportCard report={report}/> }
      if @mine.size == 1 and @under_way.first() is some(only) and not @is_staff {
        <OtherHalf side={only.side}/>
      }
    </div>
    for i, mix_up in @my_mix_ups key i { <MixUpCard mix_up={mix_up}/> }
    if not @under_way.is_empty() { <ReachForm reach={@reach}/> }
    if not @ended.is_empty() {
      <section>
        <h2>"Finished"</h2>
        <ul class="list ended">
          for report in @ended { <EndedRow report={report}/> }
        </ul>
      </section>
    }
  </main>
}

view OtherHalf(side: Side) {
  <div class="empty">
    <h2>
      if side is :lost {
        "Did you leave with someone else's bag?"
      } else {
        "Is your own bag missing too?"
      }
    </h2>
    <p>"Report that one as well, and we can spot a swap or a longer chain."</p>
    <a class="button" href="/report">"Report the other bag"</a>
  </div>
}

view EndedRow(report: MyReport) {
  verb = if report.side is :lost { "lost" } else { "took" }

  <li>
    <Suitcase color={report.bag.color} size={report.bag.size}/>
    <div>
      "{report.bag.title()} that you {verb}"
      <small>"{report.bag.flight} · {locale.date(report.bag.landed)}"</small>
    </div>
    <StageBadge stage={report.stage}/>
  </li>
}
