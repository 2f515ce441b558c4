// People's names, which are all that coworkers have to tell each other apart by.
import unicode
import ./state { State }

// Two names are the same if they have the same key. Only case and spacing are ignored.
pub fn key_of(name: Str) -> Text { unicode.fold_full(unicode.words(name).join(" ")) }

// How many accounts have this name, including those that are invited or disabled.
fn holder_count(db: State, name: Str) -> Int { db.names.count_by(it => it.name, key_of(name)) }

// `State.rules` holds every change to this. Accounts that already share a name may keep it.
pub fn takes_only_free_names(before: State, after: State) -> Bool {
  after.names.all_changes(before.names, (_, old_name, new_name) => {
    name = new_name else return true
    (old_name is some(was) and key_of(was) == key_of(name)) or holder_count(after, name) == 1
  })
}
