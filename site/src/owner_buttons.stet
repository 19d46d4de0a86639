// What an owner can do once they've been approved.
import calls { Seen }
import icons { Icon }
import widgets/dialog
import ../../src/collection
import ../../src/handover { Handover }
import ../../src/my_bags { Partner, Pickup }

pub view OwnerButtons(lost_id: Text, partner: Partner) {
  live decision = calls.deciding_on(Handover { lost_id, introduced_at: partner.introduced_at })

  action confirm() {
    skip if running

    detail = "This ends your report and {partner.name}'s, and can't be undone."
    if await dialog.confirm("Is your bag back with you?", detail, accept: "Yes, it's back") {
      await Server.handover.confirm(@decision.seen)
    }
  }

  <div class="row">
    <button class="primary" on.click={confirm()}>
      <Icon name={icons.check}/>"I have my bag back"
    </button>
    <RejectButton seen={@decision.seen} outcome="This ends your introduction to {partner.name}"/>
  </div>
}

pub view PickupButtons(lost_id: Text, pickup: Pickup) {
  live decision = calls.deciding_on(Handover { lost_id, introduced_at: pickup.introduced_at })

  <div class="row">
    <button class.primary={pickup.is_locked} on.click={await Server.collection.new_code(lost_id)}>
      "Get a new code"
    </button>
    <RejectButton seen={@decision.seen} outcome="Your code will stop working"/>
  </div>
}

view RejectButton(seen: Seen<Handover>, outcome: Str) {
  action reject() {
    skip if running

    detail = "{outcome}, and the desk goes on looking."
    if await dialog.confirm("Is it the wrong bag?", detail, accept: "Yes, it isn't mine") {
      await Server.handover.reject(seen)
    }
  }

  <button on.click={reject()}>"It isn't my bag"</button>
}
