// Riders' tips for the coordinators, about a doubtful link or a missing stop.
import calls
import server/backend { Now, Staff, Tx, User }
import server/private_rows { Private }
import ./access
import ./account
import ./links
import ./records { Link }
import ./state { State }

pub type TipText = records.TipText

// This keeps one rider from burying the coordinators.
const most_waiting = 10

// With no link, the tip asks for a stop. `is_retry` says that an earlier try may have been saved.
export mutation send(
  user: User,
  now: Now,
  edit db: State,
  edit tx: Tx,
  link_id: Text?,
  text: TipText,
  is_retry: Bool = false,
  _press: Text = "",
) {
  if link_id is some(id) and access.link(db, id).status() is :struck {
    fail calls.invalid("That link has already been struck.")
  }

  if is_retry and is_waiting(db, user, link_id, text) { return }
  if db.tips.count_by(it => it.sender, user.id) >= most_waiting {
    fail calls.invalid(
      "You have {most_waiting} tips waiting. Give the coordinators time to read them."
    )
  }

  db.tips.insert(tx.new_id(), Private(user.id, records.Tip { link_id, text, at: now }))
}

fn is_waiting(db: State, user: User, link_id: Text?, text: Str) -> Bool {
  sent = db.tips.all_with_key(it => it.sender, user.id).values()
  sent.any(stored => access.is_own_tip(user, stored, link_id, text))
}

// A reported link that has been taken back. `from`, `to`, `team` and `rider` are names.
pub data TakenBack { from: Text, to: Text, team: Text, rider: Text, account_id: Text }

// If the reported link was taken back, `link` is any that stands between its stops now.
pub data Tip {
  key id: Text,
  sender: Text,
  text: Text,
  at: Moment,
  link: links.Link?,
  taken_back: TakenBack?,
}

// Gives the oldest first.
export query list(staff: Staff, now: Now, db: State) -> List<Tip> {
  var found = List<Tip>()
  for row in db.tips.all() {
    stored = row.value()
    tip = access.tip(staff, stored)
    link = link_to_judge(db, tip)
      .map(((id, saved)) => links.shown(db, User.of_staff(staff), now, id, saved))
    taken_back = taken_back_link(db, tip).map(shown_taken_back)
    sender = account.name_of(db, stored.owner)
    found.push(Tip { id: row.key(), sender, text: tip.text, at: tip.at, link, taken_back })
  }

  found
}

fn taken_back_link(db: State, tip: records.Tip) -> records.TakenBack? {
  db.taken_back.get(try tip.link_id)
}

fn link_to_judge(db: State, tip: records.Tip) -> (Text, Link)? {
  if taken_back_link(db, tip) is some(gone) { return db.link_between(gone.from, gone.to) }
  id = try tip.link_id
  (id, access.link(db, id))
}

fn shown_taken_back(saved: records.TakenBack) -> TakenBack {
  TakenBack {
    from: saved.from_name,
    to: saved.to_name,
    team: saved.team_name,
    rider: saved.rider_name,
    account_id: saved.rider_id,
  }
}

export mutation dismiss(staff: Staff, edit db: State, id: Text) {
  claim db.tips.row(id) is none and db.tips.differs_only_at((old db).tips, id)

  stored = db.tips.get(id) else return
  db.tips.remove(id)
  if access.tip(staff, stored).link_id is some(link_id) and not db.is_reported(link_id) {
    db.taken_back.remove(link_id)
  }
}

// For a link that's being taken back. Its rider mustn't learn of a report, so this refuses nothing.
pub fn remember_if_reported(edit db: State, link_id: Str, link: Link) fails nothing {
  proved require if db.is_valid() { db.knows(link) }

  if not db.is_reported(link_id) { return }
  (from, to) = (db.stops.get(link.from), db.stops.get(link.to))
  (some(start), some(end), some(team)) =
    (from, to, db.teams.get(link.logged.team_id)) else panic("a link's stops and team are saved")
  db.taken_back.put(link_id, records.TakenBack {
    from: link.from,
    to: link.to,
    from_name: start.name,
    to_name: end.name,
    team_name: team.name,
    rider_id: link.logged.rider_id,
    rider_name: account.name_of(db, link.logged.rider_id),
  })
}

// There's nothing left to look into once a link is struck.
pub fn remove_those_about(edit db: State, link_id: Str) {
  claim db.tips.count_by(it => it.link, link_id) == 0

  ids = db.tips.all_with_key(it => it.link, Text(link_id)).keys()
  for done, id in ids {
    invariant every i in 0..done { db.tips.row(ids[i]) is none }
    invariant every other: Text {
      db.tips.row(other) is none or identical(db.tips.row(other), (old db).tips.row(other))
    }

    db.tips.remove(id)
  }
}
