// The names of a store's files. An erase deletes leftovers by name, so the code that recognizes a
// name is kept here with the code that spells it.
import file_trees
import ./homes { Layout }

pub type Subfolder = segments | texts | packages

pub const store_layout = Layout {
  key_file: "head",
  subfolders: Subfolder.all.map(subfolder => Text(subfolder.name)),
}

// Each subfolder's files are numbered from 0.
pub fn file_name(number: Size) -> Text { number.zero_pad(8) }

// The inverse of `file_name`. Any other spelling of a number, such as "7", is someone else's file.
fn file_number(name: Str) -> Size? {
  number = try Size.of(try name.to_int())
  if name == file_name(number) { number } else { none }
}

// Paths start from the top of the store.
pub fn path_of(subfolder: Subfolder, number: Size) -> Text {
  "{subfolder.name}/{file_name(number)}"
}

pub fn index_path(segment: Size) -> Text { "{path_of(:segments, segment)}.index" }

// Returns true for a name that a killed command can leave, in a subfolder that has this many
// committed files. Such a file was half saved, or saved and never committed.
pub fn is_leftover(name: Str, committed_files: Size) -> Bool {
  if file_number(name) is some(number) { return number >= committed_files }

  // Until it's renamed, a file is called something like .00000007.5bedc133e5925f92.saving~.
  ["", saved_name, tag, "saving~"] = name.split('.').list() else return false
  file_number(saved_name) is not none
    and tag == tag.lower_ascii()
    and file_trees.is_unfinished(name)
}
