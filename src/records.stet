// The rows that the server saves. A form shows the message that follows each `where`.
import unicode
import server/store
import ../share/position { Position }

pub type UserName = Text
  where not it.is_blank() and it.char_count() <= 100, "Enter a name of up to 100 characters."

pub type Name = Text
  where not it.is_blank() and it.char_count() <= 40, "Enter a name of up to 40 characters."

// Drops the spaces that a phone's keyboard leaves around a name.
pub fn tidy(name: Name) -> Name { Name.of(Text(name.trim())) else copy name }

// Names that differ only in case or spacing, as "Korle Bu" and "korlebu" do, have the same key.
pub fn name_key(name: Str) -> Text { unicode.name_key(name).words().list().join("") }

// ## Stops

// A retired stop takes no new links.
pub data Stop { name: Name, position: Position, is_retired: Bool = false }

pub data StopIndexes { name: store.Index<Text> }

pub StopIndexes is store.Indexes<Int, Stop> {
  fn add_keys(edit self, _id: Int, stop: Stop) { @name.add_unique(name_key(stop.name)) }
}

// ## Teams

// `color` is a number that the page turns into one.
pub data Team { name: Name, color: Int }

pub data TeamIndexes { name: store.Index<Text> }

pub TeamIndexes is store.Indexes<Text, Team> {
  fn add_keys(edit self, _id: Text, team: Team) { @name.add_unique(name_key(team.name)) }
}

// Someone who is on a team.
pub data Rider { team_id: Text }

pub data RiderIndexes { team: store.Index<Text> }

pub RiderIndexes is store.Indexes<Text, Rider> {
  fn add_keys(edit self, _user_id: Text, rider: Rider) { @team.add(rider.team_id) }
}
