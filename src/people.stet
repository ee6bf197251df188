// How a person is known, and when two spellings mean the same one.
import ./names

// There are no ids, so one name in two teams is two people. `==` compares the exact spellings.
pub data Person { team: Text, name: Text }

// What every spelling of one person has in common.
pub type Identity = (Text, Text)

pub spec fn Person.identity(self) -> Identity { (names.key(@team), names.key(@name)) }

// Says that these are one person, however the names are typed.
pub spec fn is_same_person(a: Person, b: Person) -> Bool {
  opaque

  a.identity() == b.identity()
}

// The code's own way to an identity. The claims check it, so they mustn't share it.
pub fn identify(team: Str, name: Str) -> Identity { (names.key(team), names.key(name)) }
