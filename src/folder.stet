// The folder of field books. This is the only module that touches files.
import file_changes { Snapshot }
import file_details
import io
import system
import ./audit
import ./marks

// A file as it was when it was read.
pub type File { pub readonly name: Text, path: Path, snapshot: Snapshot }
  where snapshot.bytes is not none

pub fn File.contents(self) -> [u8] { @snapshot.bytes else panic("a File exists") }

// Makes other runs on this folder wait until the result is dropped.
pub fn lock(folder: Path) -> io.Lock { io.lock("{folder}/") }

// What keeps a folder from being used, whatever its files say.
pub type Problem =
  | other_marks(List<OtherMarks>)
  | bad_marks_link  // its own list of marks is a link that leads to nothing that a run may read
  | stray_link(name: Text)  // there may be books behind it that a run wouldn't read
  | no_books

// A list of marks besides the folder's own, by its path in it. A run wouldn't use its heights.
pub data OtherMarks { name: Text, location: MarksLocation }
pub type MarksLocation = in_subfolder | beside_own

// Returns all that's in the folder and below it, and isn't hidden.
pub fn list(folder: Path) -> List<io.WalkEntry> {
  var entries = io.walk(folder, enter: below => not is_hidden(below))
  entries.retain(entry => not is_hidden(entry.name))
  has_own = entries.any(entry => entry.name == marks.file_name)
  others = entries.filter_map(entry => as_other_marks(entry, has_own))
  if not others.is_empty() { fail Problem.other_marks(others) }
  entries
}

fn as_other_marks(entry: io.WalkEntry, has_own: Bool) -> OtherMarks? {
  if entry.stat.kind is :folder { return none }
  name = entry.name
  lower = name.lower_ascii()
  if lower.ends_with("/{marks.file_name}") { return OtherMarks { name, location: :in_subfolder } }

  // On a disk that ignores capitals, a Marks.TXT by itself is the folder's own list.
  if has_own and lower == marks.file_name and name != marks.file_name {
    return OtherMarks { name, location: :beside_own }
  }

  none
}

pub fn read_marks(folder: Path) -> File {
  path: Path = "{folder}/{marks.file_name}"
  if io.stat_no_follow(path)?.kind is some(:link) and not can_follow(folder, marks.file_name) {
    fail Problem.bad_marks_link
  }

  read_file(path, marks.file_name)
}

const max_links = 40  // Linux follows no more in one path, and that ends a circle of them.

// Whether a link leads to something visible in the folder. It takes one name at a time, since the
// runtime prints advice for programmers as soon as it's asked to follow a link that leads out.
fn can_follow(folder: Path, link_name: Str) -> Bool {
  var reached = List<Text>(), ahead: List<Text> = [link_name], links = 0
  while ahead.pop() is some(step) {
    if step == ".." { _ = reached.pop() }
    if step is "" | "." | ".." { continue }

    reached.push(step)
    name = reached.join("/")
    path = folder.inside(name) else panic("each step is a plain name")
    stat = io.stat_no_follow(path) else return false
    match stat.kind {
      :folder => {}
      :link => {
        target = file_details.link_target(path)
        links += 1
        if links > max_links or not is_walked(name, target) { return false }
        _ = reached.pop()
        for next in reverse target.split('/').list() { ahead.push(system.decode_file_name(next)) }
      }
      else => return ahead.is_empty()
    }
  }

  true
}

// Reads every book in the folder's list, so that no dependent survey is left out.
pub fn read_books(take entries: List<io.WalkEntry>) -> List<File> {
  var books = List<File>()
  for entry in entries {
    if not entry.name.lower_ascii().ends_with(".book") {
      if entry.stat.kind is :link
          and not is_walked(entry.name, file_details.link_target(entry.path)) {
        fail Problem.stray_link(entry.name)
      }

      continue
    }

    if entry.stat.kind is :folder { continue }
    if entry.stat.kind is :link { fail io.error(entry.path, :link) }
    if entry.stat.kind is not :file { fail io.error(entry.path, :not_file) }
    books.push(read_file(entry.path, entry.name))
  }

  if books.is_empty() { fail Problem.no_books }
  books
}

// Whether the walk reaches a link's target anyway, by its own name. If the way there has more
// links, the walk meets and judges those too. It goes by the target's text, since the limits in
// package.stet don't let the program look outside the folder.
fn is_walked(link_name: Str, target: [u8]) -> Bool {
  if target.starts_with("/") { return false }
  var depth = link_name.count("/"), has_descended = false
  for step in target.split('/') {
    match step {
      [] | ['.'] => {}
      // After a name, which may be a link, there's no telling where ".." leads.
      ['.', '.'] if depth > 0 and not has_descended => depth -= 1
      ['.', ..] => return false
      else => has_descended = true
    }
  }

  true
}

// Editors keep their locks and drafts under such names.
fn is_hidden(name: Str) -> Bool { name.starts_with(".") or name.contains("/.") }

fn read_file(path: Path, name: Str) -> File {
  snapshot = file_changes.snapshot(path)
  if snapshot.bytes is none { fail io.error(path, :missing) }
  File { name, path, snapshot }
}

pub data UnsavedBook { name: Text, cause: io.Error }

// Replaces the whole file in one step. Fails if it was edited since it was read, or is still open.
pub fn File.save(self, contents: [u8]) {
  claim before Snapshot.replace_if_unchanged(_, path, saved, _) {
    path == @path and saved == contents
  }

  claim if succeeds {
    any Snapshot.replace_if_unchanged(_, path, saved, _) returned _ {
      path == @path and saved == contents
    }
  }

  if not audit.keeps_field_data(@contents(), contents) {
    panic("a reading or a remark would have changed, so the book wasn't saved")
  }

  // Where the system can't tell, as on a network disk, the save has to go ahead.
  if io.is_open_for_writing(@path) == true { fail io.error(@path, :busy) }
  @snapshot.replace_if_unchanged(@path, contents)
}

// A run that was cut short may have replaced a book without syncing its folder. That book needs no
// change now, but a power cut could still take it back.
pub fn sync_folders(books: [File]) {
  var synced = Set<Text>()
  for book in books {
    subfolder = book.name[..book.name.find_last('/') else 0]
    if synced.has(subfolder) { continue }
    io.sync_parent(book.path)
    synced.add(subfolder)
  }
}
