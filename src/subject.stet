// What a report is of: a whole show, or one of its sets alone.
import ./rig { Show }

// The set's name is read from the show that's reported, so a report can't name one set and show
// another, or show just one and name none.
pub type Subject { pub readonly show: Show, is_one_set: Bool }
  claim if @is_one_set { @show.sets.size == 1 }

// With no `set_name`, it's the whole show. Returns none if the show has no set of that name.
pub fn Subject.of(show: Show, set_name: Text?) -> Subject? {
  name = set_name else return Subject { show, is_one_set: false }
  chosen = try show.sets.first_where(set => set.name == name)
  Subject { show: Show { ..show, sets: [chosen] }, is_one_set: true }
}

// This is none for a whole show, even one that has only one set.
pub fn Subject.set_name(self) -> Text? {
  if @is_one_set { @show.sets[0].name } else { none }
}

// Returns the show's name, and then the set's if it's of one set.
pub fn Subject.names(self) -> List<Text> {
  if @set_name() is some(name) { [@show.name, name] } else { [@show.name] }
}
