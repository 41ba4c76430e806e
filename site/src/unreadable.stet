// Finds the saves that couldn't be read. Before the sill's slot saves over one, it sets that aside
// under "sill.unread", and any more under "sill.unread.2" and so on.
import page { StorageArea }
import storage
import ./home

// The text of each, with an earlier release's first.
pub var saves = List<Text>()

live other_windows = storage.watch("sill", on.outside_change: find_saves.restart())

task find_saves {
  // Any save of this window's may have set one aside.
  restart on home.sill, home.is_unreadable, home.is_older_unreadable

  var found = List<Text>()
  for text in held_in(:local, home.is_older_unreadable) + held_in(:unsent, home.is_unreadable) {
    if not found.has(text) { found.push(text) }
  }

  @saves = found
}

// The oldest comes first, so each keeps its number when another is found.
fn held_in(area: StorageArea, is_latest_unreadable: Bool) -> List<Text> {
  var keys = Storage.keys(area).filter(key => key.starts_with("sill.unread"))
  keys.sort_by(key => (key.size, key[..]))
  if is_latest_unreadable { keys.push("sill") }
  keys.filter_map(key => Storage.get(area, key))
}
