// People's names, which are all that coworkers have to tell each other apart by.
import error
import unicode
import ./state { State, UserName }
import ./text_direction { changes_direction, direction_refusal }

// Two names are the same if they have the same key. Only case and spacing are ignored.
pub fn key_of(name: Str) -> Text { unicode.fold_full(unicode.words(name).join(" ")) }

// How many accounts have this name, including those that are invited or disabled.
fn holder_count(db: State, name: Str) -> Int { db.names.count_by(it => it.name, key_of(name)) }

fn has_name(db: State, id: Str, name: Str) -> Bool {
  db.names.get(id) is some(saved) and key_of(saved) == key_of(name)
}

// Gives an account this name, and frees its old one.
pub fn give(edit db: State, id: Str, name: UserName) {
  spec is_free = every other: Text { not has_name(old db, other, name) }
  spec is_readable = not changes_direction(name) or (old db).names.row(id) == name
  claim succeeds == (is_readable and (is_free or has_name(old db, id, name)))
  claim if succeeds { db.names.row(id) == name } else { identical(db, old db) }
  claim db.names.differs_only_at((old db).names, id)

  if changes_direction(name) and db.names.get(id) != name {
    fail error.bad_request(direction_refusal)
  }

  if not has_name(db, id, name) and holder_count(db, name) > 0 {
    fail error.bad_request("Someone already has that name. Add a surname or an initial.")
  }

  db.names.put(id, name)
}

// The first of "Admin", "Admin 2", "Admin 3" and so on that nobody has.
pub fn for_new_admin(db: State) -> UserName {
  var name: UserName = "Admin", number = 1
  while holder_count(db, name) > 0 {
    invariant not changes_direction(name)

    number += 1
    name = "Admin {number}"
  }

  name
}

// `State.rules` holds every change to this. Accounts that already share a name may keep it.
pub fn takes_only_free_names(before: State, after: State) -> Bool {
  after.names.all_changes(before.names, (_, old_name, new_name) => {
    name = new_name else return true
    (old_name is some(was) and key_of(was) == key_of(name)) or holder_count(after, name) == 1
  })
}

// `State.rules` holds every change to this too. A name that's already saved may stay.
pub fn no_new_name_changes_direction(before: State, after: State) -> Bool {
  after.names.all_changes(before.names, (_, old_name, new_name) => {
    name = new_name else return true
    old_name == name or not changes_direction(name)
  })
}
