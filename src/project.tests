// A small project for src/rules.tests to edit. Each edit is made on the fake disk, and in a plain
// model that says which version of a file each path leads to.
import file_details
import io
import system

// What a test can look at.
pub table Item | path: Str {
  lib_a        | "lib/a"
  lib_b        | "lib/b"
  spare_a      | "spare/a"
  extra        | "extra"
  deep         | "new/deep/c"
  linked       | "current/a"  // current is a link to lib or to spare
  listing      | "lib"
}

pub table File | folder: Str | base_name: Str {
  lib_a        | "lib"       | "a"
  lib_b        | "lib"       | "b"
  spare_a      | "spare"     | "a"
  extra        | "."         | "extra"
  deep         | "new/deep"  | "c"
}

pub type Edit =
  | replace(File)     // as an editor saves, by renaming a new file over it
  | move_aside(File)  // as another does, by renaming it, writing it anew and removing the old one
  | append(File)
  | chmod(File)
  | fidget(File)  // It gets the mode that it has, and another link for a moment.
  | remove(File)
  | remove_deep_folders
  | swap_folders
  | repoint_link

pub type Project {
  // By folder and name. The empty name is the folder itself. No number is ever used again.
  versions: Map<(Text, Text), Int> = Map(),
  last_version: Int = 0,
  chmods: Size = 0,
  link_target: Text = "lib",
}

pub fn Project.new() -> Project {
  var project = Project {}
  for file in [File.lib_a, :lib_b, :spare_a] { _ = project.apply(:replace(file)) }
  file_details.make_symlink("lib", "current")
  project
}

// Returns none if nothing is there.
pub fn Project.version(self, item: Item) -> Int? {
  (folder, name) = match item {
    :lib_a => ("lib", "a")
    :lib_b => ("lib", "b")
    :spare_a => ("spare", "a")
    :extra => (".", "extra")
    :deep => ("new/deep", "c")
    :linked => (@link_target[..], "a")
    :listing => ("lib", "")
  }

  version = try @versions.get((copy folder, copy name))
  if item is not :listing { return version }

  // A listing is the folder, along with which of its two names it has.
  4 * version + (if @has(:lib_a) { 2 } else { 0 }) + (if @has(:lib_b) { 1 } else { 0 })
}

// Returns the items that the edit changed.
pub fn Project.apply(edit self, change: Edit) -> Set<Item> {
  before = copy self
  match change {
    :replace(file) => @replace(file)
    :move_aside(file) => if @has(file) {
      io.rename(file.on_disk(), "{file.on_disk()}~", durable: false)
      io.open_to_write(file.on_disk()).add("saved")
      io.remove("{file.on_disk()}~", durable: false)
      @renew(file.folder, file.base_name)
    }
    :append(file) => {
      if not @has(file) { @replace(file) }
      io.open_to_write(file.on_disk()).add("more")
      @renew(file.folder, file.base_name)
    }
    :chmod(file) => if @has(file) {
      @chmods += 1
      file_details.chmod(file.on_disk(), 0o700 + @chmods % 64)
      @renew(file.folder, file.base_name)
    }
    :fidget(file) => if file_details.metadata(file.on_disk(), true) is some(found) {
      file_details.chmod(file.on_disk(), found.mode)
      file_details.make_hard_link(file.on_disk(), "held")
      io.remove("held", durable: false)
    }
    :remove(file) => @remove(file)
    :remove_deep_folders => {
      @remove(:deep)
      io.remove_tree("new", durable: false)
    }
    :swap_folders => {
      io.rename("lib", "aside", durable: false)
      io.rename("spare", "lib", durable: false)
      io.rename("aside", "spare", durable: false)
      @versions.clear()
      for (folder, name), version in before.versions {
        @versions[(twin(folder), copy name)] = version
      }
    }
    :repoint_link => {
      @link_target = twin(@link_target)
      file_details.make_symlink(system.any_path(@link_target), "next")
      io.rename("next", "current", durable: false)
    }
  }

  Set.of(Item.all.filter(item => @version(item) != before.version(item)))
}

table twin(folder: Str) -> Text {
  "lib"   => "spare"
  "spare" => "lib"
  else    => folder
}

fn File.on_disk(self) -> Path { system.any_path("{@folder}/{@base_name}") }

fn Project.has(self, file: File) -> Bool { @versions.has((copy file.folder, copy file.base_name)) }

fn Project.renew(edit self, folder: Str, name: Str) {
  @last_version += 1
  @versions[(copy folder, copy name)] = @last_version
}

fn Project.replace(edit self, file: File) {
  io.make_folders(system.any_path(file.folder), durable: false)
  io.save(file.on_disk(), "saved", durable: false)
  @renew(file.folder, file.base_name)
  if not @versions.has((copy file.folder, "")) { @renew(file.folder, "") }
}

fn Project.remove(edit self, file: File) {
  if not @has(file) { return }
  io.remove(file.on_disk(), durable: false)
  @versions.swap_remove((copy file.folder, copy file.base_name))
}
