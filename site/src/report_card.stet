// One of a traveler's own reports, and what they can do with it.
import calls
import icons { Icon }
import widgets/dialog
import ../../src/descriptions
import ../../src/my_bags { MyReport }
import ../../src/reports { ReportSeen }
import ./contact_cards { PartnerCard }
import ./owner_buttons { OwnerButtons, PickupButtons }
import ./progress { Steps }
import ./suitcase { BagHeading }

pub view ReportCard(report: MyReport) {
  <article class="card stack report {report.side.name}">
    <BagHeading
      bag={report.bag}
      label={if report.side is :lost { "You lost" } else { "You took by mistake" }}
    />
    if not report.is_handed_in { <Steps side={report.side} stage={report.stage}/> }
    <News report={report}/>
    if report.partner is some(partner) {
      <PartnerCard partner={partner}/>
      if report.side is :lost { <OwnerButtons lost_id={report.id} partner={partner}/> }
    }
    if report.pickup is some(pickup) {
      <p class="code" class.locked={pickup.is_locked}>{pickup.code}</p>
      if pickup.is_locked {
        <p class="alert danger">
          "This code is locked, after too many wrong tries. Get a new one."
        </p>
      }
      <PickupButtons lost_id={report.id} pickup={pickup}/>
    }
    <OwnDescription report={report}/>
    if traveler_may_change(report) { <ReportButtons report={report}/> }
  </article>
}

fn traveler_may_change(report: MyReport) -> Bool {
  not report.is_handed_in and report.stage is :unmatched | :suggested
}

view News(report: MyReport) {
  <div class="news" role="status">
    if report.is_handed_in {
      <strong>"Handed in at the desk"</strong>
      <p>
        "Thank you. The desk will take it from here, and we'll email you when this report ends."
      </p>
    } else if report.pickup is not none {
      <strong>"Your bag is at the luggage desk"</strong>
      <p>
        "To collect it, give this code to the agent at the counter. Don't give it to anyone else."
      </p>
    } else if report.partner is some(partner) {
      <strong>
        if report.side is :lost {
          "{partner.name} has your bag"
        } else {
          "This bag belongs to {partner.name}"
        }
      </strong>
      <p>
        "The desk has introduced you. Get in touch, and arrange to meet somewhere public."
        if report.side is :held { " They'll confirm here when they have it." }
      </p>
    } else if report.match_count == 0 {
      <strong>"No match yet"</strong>
      <p>
        if report.ruled_out_count > 0 {
          "{report.ruled_out_count.with_noun("earlier match was", "earlier matches were")} ruled out. "
        }
        "Each new report from this flight is checked against yours, and we'll email you if the desk introduces someone."
      </p>
    } else {
      <strong>{report.match_count.with_noun("possible match", "possible matches")}</strong>
      <p>
        "A desk agent will compare the descriptions, and introduce you if they agree."
        if report.side is :held { " Don't hand this bag to anyone until then." }
      </p>
    }
  </div>
}

view ReportButtons(report: MyReport) {
  live decision = calls.deciding_on(ReportSeen { id: report.id, bag: report.bag })

  action withdraw() {
    skip if running

    detail = "The desk will stop looking for a match."
    if await dialog.confirm("Withdraw this report?", detail, accept: "Yes, withdraw it") {
      await Server.reports.withdraw(@decision.seen)
    }
  }

  <footer class="row">
    <a class="button ghost small" href="/correct/{report.id}">
      <Icon name={icons.pencil}/>"Correct"
    </a>
    <button class="ghost small" on.click={withdraw()}><Icon name={icons.x}/>"Withdraw"</button>
  </footer>
}

view OwnDescription(report: MyReport) {
  var is_adding = false
  live is_asked = report.is_asked_for_more and traveler_may_change(report)

  <div class="description">
    <h3>
      <Icon name={icons.lock}/>
      "Outside detail"
      <small class="muted">"Only you and the desk see this"</small>
    </h3>
    for i, entry in report.description key i { <blockquote>{entry}</blockquote> }
    if @is_asked {
      <p class="alert warning">"The desk needs more detail before it can decide."</p>
    }
    if (@is_adding and not report.is_handed_in) or @is_asked {
      <form
        on.submit={
          await Server.descriptions.add(report.id, form)
          @is_adding = false
        }
      >
        <label>
          "What else is on the outside?"
          <textarea name="text" required autofocus={@is_adding}></textarea>
        </label>
        <div class="row">
          <button>"Add"</button>
          if not @is_asked {
            <button type="button" class="ghost" on.click={@is_adding = false}>"Cancel"</button>
          }
        </div>
      </form>
    } else if not report.is_handed_in {
      <button class="link" on.click={@is_adding = true}>"Add more detail"</button>
    }
  </div>
}
