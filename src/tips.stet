// Riders' tips for the coordinators, about a doubtful link or a missing stop.
import calls
import server/backend { Now, Staff, Tx, User }
import server/private_rows { Private }
import ./access
import ./account
import ./links
import ./records
import ./state { State }

pub type TipText = records.TipText

// This keeps one rider from burying the coordinators.
const most_waiting = 10

// With no link, the tip asks for a stop.
export mutation send(
  user: User,
  now: Now,
  edit db: State,
  edit tx: Tx,
  link_id: Text?,
  text: TipText,
) {
  if link_id is some(id) and access.link(db, id).status() is :struck {
    fail calls.invalid("That link has already been struck.")
  }

  if db.tips.count_by(it => it.sender, user.id) >= most_waiting {
    fail calls.invalid(
      "You have {most_waiting} tips waiting. Give the coordinators time to read them."
    )
  }

  db.tips.insert(tx.new_id(), Private(user.id, records.Tip { link_id, text, at: now }))
}

pub data Tip { key id: Text, sender: Text, text: Text, at: Moment, link: links.Link? }

// Gives the oldest first.
export query list(staff: Staff, now: Now, db: State) -> List<Tip> {
  var found = List<Tip>()
  for row in db.tips.all() {
    stored = row.value()
    tip = access.tip(staff, stored)
    link =
      tip.link_id.map(id => links.shown(db, User.of_staff(staff), now, id, access.link(db, id)))
    sender = account.name_of(db, stored.owner)
    found.push(Tip { id: row.key(), sender, text: tip.text, at: tip.at, link })
  }

  found
}

export mutation dismiss(_: Staff, edit db: State, id: Text) { db.tips.remove(id) }

// There's nothing left to look into once a link is struck or taken back.
pub fn remove_those_about(edit db: State, link_id: Str) {
  claim db.tips.count_by(it => it.link, link_id) == 0

  ids = db.tips.all_with_key(it => it.link, Text(link_id)).keys()
  for done, id in ids {
    invariant every i in 0..done { db.tips.row(ids[i]) is none }
    invariant every other: Text {
      db.tips.row(other) is none or identical(db.tips.row(other), (old db).tips.row(other))
    }

    db.tips.remove(id)
  }
}
