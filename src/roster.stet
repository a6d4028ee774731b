// Reads what staff supply: the local limits, the schools' calendars and the teenagers.
import json { Json }
import time { Date }
import unicode
import ./calendar { Calendar, Dates }
import ./law { Law }
import ./limits { Teen }
import ./rulebook { Rulebook }

// A mistake in what staff supplied, in words for them.
pub data BadInput { message: Text }

type Name = Text where not unicode.trim(it).is_empty(), "can't be blank"

data Entry { name: Name, born: Date, school: Text }
data Setup { law: Law, schools: Map<Text, Calendar>, teens: List<Entry> }

Setup is Json

pub data Member { name: Text, teen: Teen }

// Names are matched whatever their case, so that no employer's spelling starts a second total.
pub type Roster { law: Law, pub readonly members: List<Member>, by_name: Map<Text, Size> }

// An unknown field is refused, since a misspelled one would leave a limit or a holiday out.
pub fn Roster.parse(text: Str) -> Roster fails BadInput {
  setup = json.decode_strict<Setup>(text) catch e { fail BadInput { message: "{e}" } }
  var members = List<Member>(), by_name = Map<Text, Size>()
  for entry in setup.teens {
    school = setup.schools.get(entry.school)
      else fail BadInput { message: "{entry.name}'s school, {entry.school}, has no calendar" }
    key = unicode.name_key(entry.name)
    if by_name.has(key) {
      fail BadInput { message: "two teenagers are named {entry.name}" }
    }

    by_name[key] = members.size
    members.push(Member { name: entry.name, teen: Teen { born: entry.born, school } })
  }

  Roster { law: setup.law, members, by_name }
}

// Returns the teenager's position in `members`.
pub fn Roster.find(self, name: Str) -> Size fails BadInput {
  @by_name.get(unicode.name_key(name))
    else fail BadInput { message: "no teenager is named \"{name}\"" }
}

pub fn Roster.rulebook(self, member: Size, dates: Dates) -> Rulebook fails BadInput {
  Rulebook(@law, @members[member].teen, dates) catch e {
    fail BadInput { message: "{@members[member].name}: {e}" }
  }
}
