// One of a traveler's own reports, drawn as a luggage tag.
import icons { Icon }
import ../../src/descriptions
import ../../src/my_bags { MyReport }
import ./suitcase { BagHeading }

pub view ReportCard(report: MyReport) {
  <article class="card stack report {report.side.name}">
    <BagHeading
      bag={report.bag}
      label={if report.side is :lost { "You lost" } else { "You took by mistake" }}
    />
    <OwnDescription report={report}/>
  </article>
}

view OwnDescription(report: MyReport) {
  var is_adding = false

  <div class="description">
    <h3>
      <Icon name={icons.lock}/>"Outside detail" <small>"Only you and the desk see this"</small>
    </h3>
    for i, entry in report.description key i { <blockquote>{entry}</blockquote> }
    if @is_adding {
      <form
        on.submit={
          await Server.descriptions.add(report.id, form)
          @is_adding = false
        }
      >
        <label>
          "What else is on the outside?" <textarea name="text" required autofocus></textarea>
        </label>
        <div class="row">
          <button>"Add"</button>
          <button type="button" class="ghost" on.click={@is_adding = false}>"Cancel"</button>
        </div>
      </form>
    } else {
      <button class="link" on.click={@is_adding = true}>"Add more detail"</button>
    }
  </div>
}
