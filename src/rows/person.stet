// What the forum knows about each account. The server library keeps the address and the role.
import unicode
import server/store
import ../names

// A form shows the message that follows each `where`.
pub type UserName = Text
  where not unicode.trim(it).is_empty() and it.char_count() <= 40,
    "Enter a name of up to 40 characters."

pub data Person {
  name: UserName,
  joined_at: Moment,
  regular_since: Moment? = none,

  // Their account was disabled, or their invitation withdrawn. The row stays, as their posts do.
  has_left: Bool = false,
}

pub data PersonIndexes { name: store.Index<Text>, newcomers: store.Index<Moment> }

pub PersonIndexes is store.Indexes<Text, Person> {
  fn add_keys(edit self, _id: Text, person: Person) {
    @name.add(names.key(person.name))
    if person.regular_since is none and not person.has_left { @newcomers.add(person.joined_at) }
  }
}
