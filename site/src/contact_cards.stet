// A traveler's own contact information, and that of someone they've been introduced to.
import avatar { Avatar }
import editing { Draft }
import icons { Icon }
import widgets/toasts
import ../../src/contacts { Reach }
import ../../src/my_bags { Partner }
import ./layout { Field }

pub view ReachForm(reach: Reach) {
  var draft = Draft.of(reach)

  <form
    class="card"
    edits={edit @draft}
    key={1}
    on.submit={
      await Server.contacts.change(form)
      toasts.show("Your contact information is saved.", kind: :success)
    }
  >
    <hgroup>
      <h2>"How to reach you"</h2>
      <p class="muted">
        "Another traveler sees this, with your name and email address, only after a desk agent has introduced you."
      </p>
    </hgroup>
    <div class="fields">
      <Field
        label="Phone"
        type="tel"
        autocomplete="tel"
        placeholder="Optional"
        value={edit @draft.phone}
      />
      <Field
        label="Where you can meet"
        placeholder="Such as “Hotel Bristol, until Friday”"
        value={edit @draft.whereabouts}
      />
      <button>"Save"</button>
    </div>
  </form>
}

pub view PartnerCard(partner: Partner) {
  <address class="partner">
    <Avatar name={partner.name}/>
    <ul>
      <li><Icon name={icons.mail}/><a href="mailto:{partner.email}">{partner.email}</a></li>
      if not partner.phone.is_blank() {
        <li><Icon name={icons.phone}/><a href="tel:{partner.phone}">{partner.phone}</a></li>
      }
      if not partner.whereabouts.is_blank() {
        <li><Icon name={icons.map_pin}/>{partner.whereabouts}</li>
      }
    </ul>
  </address>
}
