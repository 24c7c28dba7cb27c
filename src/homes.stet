// The folder of a store or a copy. A command opens it once and reaches every file from there, so it
// stays with that folder even if the path comes to lead to another. If another's files are
// copied into the folder itself, that shows in the key file, and the command stops.
import file_details
import io
import system { FileKind }

// The names that a store or a copy has at the top of its folder.
pub data Layout {
  key_file: Text,  // the one that says what's there, and whose replacement commits a command
  subfolders: List<Text> = [],
}

// What a command opens a folder for.
pub type Purpose =
  | reading
  | changing  // a store that `init` has made
  | filling   // a folder that may not have a store or a copy yet

pub unique type Home {
  folder: io.Folder,
  links: Map<Text, Text>,  // where those of the layout's names that are links lead, in the folder
  key_file: Text,
  key_stat: io.Stat?,  // as it was when the folder was last locked, or else when it was opened
  pub readonly is_new: Bool = false,  // the command expects no store or copy to be there
}

// Returns none if there's no such folder.
pub fn Home.find(path: Path, layout: Layout, purpose: Purpose) -> Home? {
  home = {
    folder = match purpose {
      :reading => io.Folder.open_to_read(path)
      :changing | :filling => io.Folder.open_to_edit(path)
    }

    Home.of(folder, path, layout)
  } catch io.Error { reason: :missing, .. } {
    return none
  }

  // The run that made the folder may have died before it was durable.
  if purpose is :filling { io.sync_parent(path) }
  home
}

// Opens the folder for a new store or copy, and makes it if it's missing.
pub fn Home.create(path: Path, layout: Layout) -> Home {
  var home =
    Home.find(path, layout, :filling) else Home.of(io.Folder.open_or_create(path), path, layout)
  home.is_new = true
  home
}

fn Home.of(take folder: io.Folder, path: Path, layout: Layout) -> Home {
  // A Folder follows no link, so one that leads outside is left to fail when it's used.
  var links = Map<Text, Text>()
  for name in [layout.key_file] + layout.subfolders {
    if folder.stat(name)?.kind is not some(:link) { continue }
    links[name] = file_details.resolve_inside_text(path, name, :follow) catch _ { continue }
  }

  key_file = links.get(layout.key_file) else layout.key_file
  key_stat = folder.stat(key_file)

  // Those answers count only if the folder was in its place all the while.
  if not (io.stat(path) is some(there) and folder.stat() is some(own) and there.is_same_file(own)) {
    fail folder.error("", :changed)
  }

  Home { folder, links, key_file, key_stat }
}

fn Home.locate(self, path: Str) -> Text {
  (top, _) = path.cut('/')
  target = @links.get(top) else return path
  target + path[top.size..]
}

// For a message. An empty path means the folder itself, here and below.
pub fn Home.name_of(self, path: Str = "") -> Text { @folder.name_of(path) }

// Waits until no other command has the lock, and holds it until the result is dropped.
pub fn Home.lock(edit self) -> io.Lock {
  lock = @folder.lock()
  if @folder.stat(@key_file) is some(stat) { @key_stat = stat }
  lock
}

// Returns none if the folder has no store or copy. If it had one when the command began, that has
// been deleted under the command, which is a failure.
pub fn Home.open_key_file(self) -> io.File? {
  @folder.open(@key_file) catch e {
    if e.reason is :missing and @key_stat is none { return none }
    fail e
  }
}

// Only the command that has the lock replaces the key file, and does that last. So any other change
// to it means that the folder no longer holds what the command began with.
pub fn Home.check_unchanged(self) {
  if @folder.stat(@key_file) != @key_stat { fail @changed() }
}

pub fn Home.changed(self) -> io.Error { @folder.error(@key_file, :changed) }

pub fn Home.list_names(self, path: Str = "") -> List<Text> { @folder.list_names(@locate(path)) }

// Returns none if there's nothing there.
pub fn Home.kind_of(self, path: Str) -> FileKind? { @folder.stat(@locate(path))?.kind }

pub fn Home.open_file(self, path: Str) -> io.File { @folder.open(@locate(path)) }

// For opening many of its files, which is quicker from there.
pub fn Home.subfolder(self, path: Str) -> io.Folder { @folder.subfolder(@locate(path)) }

pub fn Home.read(self, path: Str) -> List<u8> { @folder.read(@locate(path)) }

pub fn Home.sync(self, path: Str = "") { @folder.sync(@locate(path)) }

pub fn Home.make_folder(self, path: Str) {
  @check_unchanged()
  @folder.make_folders(@locate(path))
}

pub fn Home.save(self, path: Str, contents: [u8]) { @save_with(path, add => add(contents)) }

// The file appears whole or not at all, and is durable when this returns.
pub fn Home.save_with<E>(self, path: Str, fill: fn(fn([u8]) fails io.Error) fails E | io.Error) {
  @check_unchanged()
  @folder.save_with(@locate(path), add => {
    fill(add)
    @check_unchanged()
  })
}

// The caller has to sync the file's folder afterward.
pub fn Home.remove(self, path: Str) {
  @check_unchanged()
  @folder.remove(@locate(path), durable: false)
}
