// What an owner can say once they've met the holder.
import calls
import icons { Icon }
import widgets/dialog
import widgets/toasts
import ../../src/handover { Handover }
import ../../src/my_bags { Partner }

pub view OwnerButtons(lost_id: Text, partner: Partner) {
  live decision = calls.deciding_on(Handover { lost_id, introduced_at: partner.introduced_at })

  <div class="row">
    <button
      class="primary"
      on.click={
        detail = "This ends your report and {partner.name}'s, and can't be undone."
        if await dialog.confirm("Is your bag back with you?", detail, accept: "Yes, it's back") {
          await Server.handover.confirm(@decision.seen)
          toasts.show("Your bag is back home. Safe travels!", kind: :success)
        }
      }
    >
      <Icon name={icons.check}/>
      "I have my bag back"
    </button>
  </div>
}
