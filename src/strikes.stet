// A coordinator strikes a mistaken link, or undoes that. A struck link stays on the record.
import calls { Seen }
import server/backend { Now, Staff }
import ./access
import ./records { Link, Strike }
import ./state { State }
import ./tips

pub type Reason = records.Reason

// A link as the coordinator saw it. If a rival has ridden it since, they should think again.
pub data Doubt { key id: Text, status: records.Status }

export mutation strike(
  staff: Staff,
  now: Now,
  edit db: State,
  seen: Seen<Doubt>,
  reason: Reason,
  _press: Text = "",
) {
  claim if succeeds { db.links.row(seen.value.id)?.struck?.reason == reason }
  claim db.links.differs_only_at((old db).links, seen.value.id)

  id = seen.value.id
  link = access.link(db, id)
  if link.struck is not none { fail calls.invalid("That link has already been struck.") }
  seen.check_unchanged(Doubt { id, status: link.status() })
  db.links.put(id, Link { ..link, struck: Strike { coordinator_id: staff.id, reason, at: now } })
  tips.remove_those_about(edit db, id)
}

export mutation restore(_: Staff, edit db: State, id: Text, _press: Text = "") {
  claim if succeeds {
    db.links.row(id) is some(restored) and restored.struck is none
  }

  claim db.links.differs_only_at((old db).links, id)

  link = access.link(db, id)
  if link.struck is none { return }
  if db.link_between(link.from, link.to) is not none {
    fail calls.invalid("Those stops have been logged again since. Strike the newer link first.")
  }

  db.links.put(id, Link { ..link, struck: none })
}
