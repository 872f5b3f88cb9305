// Every listed folder's `Listing`, by its path.
import ./listing { Listing }

pub type Listings {
  folders: Map<Text, Listing> = Map(),
  // These are only indexes, which `update` keeps. There may be thousands of folders, and a wake-up
  // shouldn't go through those where nothing has happened.
  pub readonly stirred: Set<Text> = Set(),
  pub readonly unarmed: Set<Text> = Set(),
  pub readonly overtaken: Set<Text> = Set(),
  pub readonly with_history: Set<Text> = Set(),
}
  // The summary goes by this index, so a folder that waits to be judged has to be in it.
  claim every path: Text { @stirred.has(path) == (@folders.get(path)?.stir is not none) }

pub fn Listings.new() -> Listings { Listings {} }

pub fn Listings.get(self, path: Str) -> read Listing? { @folders.get(path) }

// A path that has no listing gets a blank one, which is only kept if something is put in it.
pub fn Listings.update(edit self, path: Str, change: fn(edit Listing)) {
  edit listing = @folders.get_or_insert_by(path, () => Listing.new())
  change(edit listing)
  set_member(edit @stirred, path, listing.stir is not none)
  set_member(edit @unarmed, path, listing.arming is not none)
  set_member(edit @overtaken, path, listing.is_overtaken)
  set_member(edit @with_history, path, not listing.history.is_empty())
  if listing.is_blank() { @folders.swap_remove(path) }
}

fn set_member(edit paths: Set<Text>, path: Str, is_member: Bool) {
  if is_member { paths.add(path) } else { paths.swap_remove(path) }
}
