// Riders' email addresses, which a coordinator's screens get from the list of people.
import ../../src/people { Person }

// By account id.
pub type Emails = Map<Text, Text>

pub fn emails_of(everyone: [Person]) -> Emails {
  Map.of(everyone, person => (copy person.id, copy person.email))
}

pub view Email(account_id: Text?, emails: Emails) {
  if account_id is some(id) and emails.get(id) is some(address) {
    <span class="email">{address}</span>
  }
}
