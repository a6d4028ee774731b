// Reads what staff supply: the local limits, the schools' calendars and the teenagers.
import json { Json }
import time { Date }
import unicode
import ./calendar { Calendar, Dates }
import ./law { Law, age_on, has_turned }
import ./limits { Teen }
import ./names
import ./rulebook { Rulebook }

// A mistake in what staff supplied, in words for them.
pub data BadInput { message: Text }

// A birth that gives this age is taken for a typo, which could give a child an adult's limits.
const too_old = 22

type Name = Text where not unicode.trim(it).is_empty(), "can't be blank"

data Entry { name: Name, born: Date, school: Text }
data Setup { law: Law, schools: Map<Text, Calendar>, teens: List<Entry> }

Setup is Json

pub data Member { name: Text, teen: Teen }

pub spec fn Member.is_named(self, name: Str) -> Bool { names.key(@name) == names.key(name) }

// Names are matched by their keys, so that no employer's spelling starts a second total.
pub type Roster {
  pub readonly law: Law,
  pub readonly members: List<Member>,
  by_name: Map<Text, Size>,
}
  claim indexes(@by_name, @members)
  claim every member in @members {
    not has_turned(member.teen.born, 22, member.teen.school.covers.first)
  }

spec fn indexes(by_name: Map<Text, Size>, members: [Member]) -> Bool {
  (every i, member in members { by_name.get(names.key(member.name)) == i })
    and every key, i in by_name { i < members.size and names.key(members[i].name) == key }
}

// An unknown field is refused, since a misspelled one would leave a limit or a holiday out.
pub fn Roster.parse(text: Str) -> Roster fails BadInput {
  setup = json.decode_strict<Setup>(text) catch e { fail BadInput { message: explain(e, text) } }
  Roster.from_setup(setup)
}

// The JSON reader reports the first mistake, with a * in place of a school's name. Its `path` has
// the name, but cut short and with any escapes still in it, so this finds the first school that
// is listed twice or can't be read.
fn explain(mistake: json.Error, text: Str) -> Text {
  message = "{mistake}"
  if not mistake.path.starts_with("schools.") { return message }

  doc = json.parse_with(text, json.Options { allow_duplicates: true }) catch e { return "{e}" }
  fields = doc.root().as_object() else return message
  listed = fields.first_where(field => field.name == "schools") else return message
  schools = listed.value.as_object() else return message
  var seen = Set<Text>()
  for school in schools {
    named = message.replace_first("schools.*", "schools.{school.name}")
    if not seen.add(school.name) { return named }
    _ = school.value.decode_strict<Calendar>() catch _ { return named }
  }

  message
}

spec fn is_listed_as(member: Member, entry: Entry, setup: Setup) -> Bool {
  member.name == entry.name
    and member.teen.born == entry.born
    and setup.schools.get(entry.school) == member.teen.school
}

fn Roster.from_setup(setup: Setup) -> Roster fails BadInput {
  claim if succeeds {
    result.law == setup.law and result.members.size == setup.teens.size
  }

  claim if succeeds {
    every i, member in result.members { is_listed_as(member, setup.teens[i], setup) }
  }

  // This goes for a school that nobody attends, too.
  claim if succeeds {
    every _, school in setup.schools {
      every date: Date {
        if school.mentions(date) { school.covers.has(date) }
      }
    }
  }

  for name, school in setup.schools {
    if school.stray_date() is some(date) {
      covers = "`covers`, {school.covers.first} to {school.covers.last}"
      fail BadInput { message: "{name}'s calendar has {date}, which is outside {covers}" }
    }
  }

  var members = List<Member>(), by_name = Map<Text, Size>()
  for entry in setup.teens {
    school = setup.schools.get(entry.school)
      else fail BadInput { message: "{entry.name}'s school, {entry.school}, has no calendar" }
    age = age_on(entry.born, school.covers.first)
    if age >= too_old {
      who = "{entry.name}, born {entry.born}, would be {age}"
      when = "on {school.covers.first}, when {entry.school}'s calendar begins"
      fail BadInput { message: "{who} {when}, and has to be under {too_old}" }
    }

    key = names.key(entry.name)
    if by_name.has(key) {
      fail BadInput { message: "two teenagers are named {entry.name}" }
    }

    by_name[key] = members.size
    members.push(Member { name: entry.name, teen: Teen { born: entry.born, school } })
  }

  Roster { law: setup.law, members, by_name }
}

// Returns the teenager's position in `members`.
pub fn Roster.find(self, name: Str) -> Size fails BadInput {
  claim succeeds == any member in @members { member.is_named(name) }
  claim if succeeds {
    result < @members.size
      and every i, member in @members { member.is_named(name) == (i == result) }
  }

  @by_name.get(names.key(name)) else fail BadInput { message: "no teenager is named \"{name}\"" }
}

pub fn Roster.rulebook(self, member: Size, dates: Dates) -> Rulebook fails BadInput {
  require member < @members.size
  claim succeeds == (Rulebook(@law, @members[member].teen, dates) succeeds)
  claim if succeeds {
    identical(result, Rulebook(@law, @members[member].teen, dates))
  }

  Rulebook(@law, @members[member].teen, dates) catch e {
    fail BadInput { message: "{@members[member].name}: {e}" }
  }
}
