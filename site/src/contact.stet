// Links that ring a critic and write to them.
import icons { Icon }
import ../../src/state { Contact }

pub view ContactLinks(contact: Contact) {
  <span class="contact">
    if not contact.phone.is_blank() {
      <a href={Href.tel(contact.phone)}><Icon name={icons.phone}/>{contact.phone}</a>
    }
    if not contact.email.is_blank() {
      <a href="mailto:{contact.email}"><Icon name={icons.mail}/>{contact.email}</a>
    }
    if contact.phone.is_blank() and contact.email.is_blank() {
      <span class="muted">"No phone or email has been entered."</span>
    }
  </span>
}
