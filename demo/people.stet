// Makes up a messy list of customers, in which some people appear more than once.
import blocking { KeyTable, Pair }
import random

// An empty field is one that wasn't filled in.
pub data Person {
  given_name: Text,
  surname: Text,
  postal_code: Text,
  street: Text,
  born: Text,
  phone: Text,
}

// `duplicates` has every true match. In real life you'd know only a few of them.
pub data Customers { people: List<Person>, duplicates: List<Pair> }

pub fn make_up(count: Size, seed: u64) -> Customers {
  var rng = random.new(seed), people = List<Person>(), duplicates = List<Pair>()

  // For each real person, the positions of their entries.
  var entries = List<List<Size>>()
  for position in 0..count {
    if entries.is_empty() or rng.below(5) > 0 {
      people.push(new_person(edit rng, count))
      entries.push([position])
    } else {
      edit earlier = entries[rng.below(entries.size)]
      people.push(entered_again(people[earlier[0]], edit rng, count))
      for first in earlier { duplicates.push(Pair { first, second: position }) }
      earlier.push(position)
    }
  }

  rng.shuffle(edit duplicates)
  Customers { people, duplicates }
}

pub fn keys_of(people: [Person]) -> KeyTable {
  var table = KeyTable.new(people.size)
  table.add("given name", at => people[at].given_name)
  table.add("surname", at => people[at].surname)
  table.add("surname's start", at => people[at].surname.first_bytes(4))
  table.add("postal code", at => people[at].postal_code)
  table.add("street", at => people[at].street)
  table.add("birthday", at => people[at].born)
  table.add("birth year", at => people[at].born.first_bytes(4))
  table.add("phone", at => people[at].phone)
  table
}

fn new_person(edit rng: random.Rng, count: Size) -> Person {
  Person {
    given_name: name(edit rng, 500),
    surname: name(edit rng, 20_000),
    postal_code: postal_code(edit rng, count),
    street: "{name(edit rng, 2000)} road",
    born: "{1940 + rng.below(65)}-{1 + rng.below(12)}-{1 + rng.below(28)}",
    phone: phone(edit rng),
  }
}

fn entered_again(original: Person, edit rng: random.Rng, count: Size) -> Person {
  var person = copy original
  if rng.below(6) == 0 { person.given_name = mistyped(person.given_name, edit rng) }
  if rng.below(5) == 0 { person.surname = mistyped(person.surname, edit rng) }
  if rng.below(5) == 0 { person.born = "" }
  if rng.below(3) == 0 { person.phone = phone(edit rng) }
  if rng.below(5) == 0 {
    person.postal_code = postal_code(edit rng, count)
    person.street = "{name(edit rng, 2000)} road"
  }

  person
}

// Low numbers are much likelier, as a few names and places are much more common than the rest.
fn skewed(edit rng: random.Rng, choices: Int) -> Int {
  rng.below(1 + rng.below(1 + rng.below(choices)))
}

const syllables: List<Str> = "ba ke li mo nu ra se ti vo wu da fe gi ho ju pa".words().list()

fn name(edit rng: random.Rng, choices: Int) -> Text {
  var number = syllables.size + skewed(edit rng, choices), text = ""
  while number > 0 {
    text.add(syllables[number % syllables.size])
    number /= syllables.size
  }

  text
}

fn postal_code(edit rng: random.Rng, count: Size) -> Text {
  skewed(edit rng, 1 + count / 20).zero_pad(5)
}

// Some clerks type a placeholder, which makes one huge block.
fn phone(edit rng: random.Rng) -> Text {
  match rng.below(10) {
    0..=2 => ""
    3 => "000000000"
    else => rng.below(1_000_000_000).zero_pad(9)
  }
}

fn mistyped(text: Str, edit rng: random.Rng) -> Text {
  at = rng.below(text.size)
  "{text[..at]}x{text[at + 1..]}"
}
