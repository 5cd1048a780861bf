// levelbook [--dry-run] [--list] FOLDER
import cli
import file_changes
import io
import ./folder { UnsavedBook }
import ./inputs { BookFile }
import ./layout
import ./messages
import ./text_file { Mistakes }
import ./update

// Whatever is saved has the readings and remarks of the file that it replaces.
claim before file_changes.Snapshot.replace_if_unchanged(seen, _, saved, _) {
  seen.bytes is some(was) and layout.has_same_field_data(was, saved)
}

// No file is replaced while a program is seen to have it open, since its next writes would be lost.
claim before file_changes.Snapshot.replace_if_unchanged(_, path, _, _) {
  last io.is_open_for_writing(path) returned is_open and is_open != true
}

claim never uses files except [
  files.read,
  io.lock,
  io.sync_parent,
  file_changes.Snapshot.replace_if_unchanged,
]

// So the claims of update_books cover every save.
claim never uses file_changes.Snapshot.replace_if_unchanged except [folder.File.save]
claim never uses folder.File.save except [update_books]

// Recalculates the heights in the field books (*.book) in FOLDER and below it, from the official
// heights in FOLDER/marks.txt. After a mark is revised, change its height there and run this.
data Options {
  folder: cli.File,
  dry_run: Bool,  // print the report, but change no book
  list: Bool,     // print the turning points' heights in the form of marks.txt, and change no book
}

Options is cli.Cli { folder as "FOLDER", dry_run as "-n --dry-run" }

const exit_flagged: u8 = 1
const exit_refused: u8 = 2
const exit_unfinished: u8 = 3

data Saves { saved: List<Text> = [], unsaved: List<UnsavedBook> = [] }
data Summary { lines: List<Text>, has_flags: Bool, unsaved: List<UnsavedBook> = [] }

spec fn is_saved_as(book: folder.File, contents: [u8]) -> Bool {
  book.contents() == contents
    or any folder.File.save(file, saved) returned _ { file == book and saved == contents }
}

// The book has these contents, or else saving it failed and it's named among the unsaved.
spec fn is_dealt_with(book: folder.File, contents: [u8], unsaved: [UnsavedBook]) -> Bool {
  is_saved_as(book, contents)
    or ((any folder.File.save(file, _) failed _ { file == book })
      and any left in unsaved { left.name == book.name })
}

spec fn is_marks_in_subfolder(entry: io.WalkEntry) -> Bool {
  entry.name.lower_ascii().ends_with("/marks.txt")
    and entry.stat.kind is not :folder
    and not entry.name.starts_with(".")
    and not entry.name.contains("/.")
}

spec fn is_marks_beside_own(entry: io.WalkEntry, entries: [io.WalkEntry]) -> Bool {
  entry.name.lower_ascii() == "marks.txt"
    and entry.name != "marks.txt"
    and entry.stat.kind is not :folder
    and any own in entries { own.name == "marks.txt" }
}

spec fn has_seen_no_other_marks(path: Path) -> Bool {
  last io.walk(from, _, _) returned entries and from == path and every entry in entries {
    not is_marks_in_subfolder(entry) and not is_marks_beside_own(entry, entries)
  }
}

spec fn are_as_read(official: [u8], given: [BookFile]) -> Bool {
  (last folder.read_marks returned marks_file and official == marks_file.contents())
    and last folder.read_books returned files
    and given.size == files.size
    and every at, file in files { given[at].contents == file.contents() }
}

// Returns the marks and the books. The caller holds the folder's lock.
fn read_folder(path: Path) -> (folder.File, List<folder.File>) {
  listed = folder.list(path)
  (folder.read_marks(path), folder.read_books(listed))
}

fn as_inputs(books: [folder.File]) -> List<BookFile> {
  books.map(book => BookFile { name: book.name, contents: book.contents() })
}

fn update_books(path: Path, is_dry_run: Bool) -> Summary {
  claim if is_dry_run { folder.File.save never called }

  claim before folder.list(from) { from == path and folder.lock(path) returned _ }
  claim before folder.read_marks(from) { from == path and folder.lock(path) returned _ }
  claim before folder.read_books(given) { last folder.list returned entries and given == entries }

  // No height is worked out while there are other marks, which would be passed over.
  claim before update.plan(_, _) { has_seen_no_other_marks(path) }

  // The plan is made from the marks and from all the books that were read.
  claim before update.plan(official, given) { are_as_read(official, given) }

  // A book is only saved with the contents that were planned for it.
  claim before folder.File.save(file, contents) {
    last folder.read_books returned files
      and last update.plan returned planned
      and any at in 0..files.size {
        files[at] == file and planned.new_contents.get(at) is some(own) and own == contents
      }
  }

  // Once the saving has begun, no book's trouble ends the run.
  claim if fails { folder.File.save never called }

  // A run that finishes has tried to save each book that needed it, and tells which it couldn't and
  // whether a route is flagged.
  claim if succeeds {
    last folder.read_books returned files
      and last update.plan returned planned
      and result.has_flags == planned.report.has_flags()
      and planned.new_contents.size == files.size
      and (is_dry_run or every at, file in files {
        is_dealt_with(file, planned.new_contents[at], result.unsaved)
      })
  }

  claim if succeeds and folder.File.save failed _ { not result.unsaved.is_empty() }

  _lock = folder.lock(path)
  (marks, books) = read_folder(path)
  plan = update.plan(marks.contents(), as_inputs(books))
  changed =
    List.filled_by(books.size, at => at).filter(at => books[at].contents() != plan.new_contents[at])
  saves = if is_dry_run { Saves {} } else { save_books(books, plan.new_contents, changed) }
  changes = messages.change_lines(changed.map(at => books[at].name), saves.saved, is_dry_run)
  Summary {
    lines: plan.report.to_lines() + changes,
    has_flags: plan.report.has_flags(),
    unsaved: saves.unsaved,
  }
}

// Tries to save the book at each of the positions in `changed`, whatever becomes of the others.
fn save_books(books: [folder.File], new_contents: [List<u8>], changed: [Int]) -> Saves {
  folder.sync_folders(books)
  var saves = Saves {}
  for done, at in changed {
    invariant every earlier in changed[..done] {
      is_dealt_with(books[earlier], new_contents[earlier], saves.unsaved)
    }

    books[at].save(new_contents[at]) catch cause {
      saves.unsaved.push(UnsavedBook { name: books[at].name, cause })
      continue
    }

    saves.saved.push(books[at].name)
  }

  saves
}

fn list_heights(path: Path) -> Summary {
  claim never uses files except [files.read, io.lock]

  // It reads just what update_books would.
  claim before folder.list(from) { from == path and folder.lock(path) returned _ }
  claim before folder.read_marks(from) { from == path and folder.lock(path) returned _ }
  claim before folder.read_books(given) { last folder.list returned entries and given == entries }
  claim before update.list_heights(official, given) {
    has_seen_no_other_marks(path) and are_as_read(official, given)
  }

  claim if succeeds {
    last update.list_heights returned listed
      and result.lines == listed.to_lines()
      and result.has_flags == listed.has_flags
  }

  _lock = folder.lock(path)
  (marks, books) = read_folder(path)
  listing = update.list_heights(marks.contents(), as_inputs(books))
  Summary { lines: listing.to_lines(), has_flags: listing.has_flags }
}

// No name can be added to a Path that ends in "/.", so that's left off. It's the same folder.
fn Options.path(self) -> Path {
  given = @folder.setting()
  var steps = given.split_settings("/")
  while steps.size > 1 and steps[steps.size - 1] == "." { _ = steps.pop() }

  var kept = steps.remove(0)
  for step in steps { kept = "{kept}/{step}" }

  // Of the root, "/.", nothing is left.
  if kept.is_empty() { "{given}/" } else { "{kept}" }
}

// Prints the summary, and returns the run's exit code.
fn finish(summary: Summary, is_list: Bool) -> u8 {
  var is_finished = summary.unsaved.is_empty()
  messages.print_lines(summary.lines, has_more_to_say: not is_finished) catch e {
    messages.complain("the report is incomplete: {e}")
    is_finished = false
  }

  for book in summary.unsaved { messages.name_unsaved(book) }
  if not is_finished { return exit_unfinished }
  if not summary.has_flags { return 0 }
  if is_list {
    messages.complain(
      "routes that are OUT OF TOLERANCE or NOT UPDATED aren't listed; --dry-run names them"
    )
  }

  exit_flagged
}

fn main() -> u8 {
  claim cli.read<Options> called
  claim before update_books(from, is_dry_run) {
    last cli.read<Options>(_, _, _, _, _) returned given
      and from == given.path()
      and is_dry_run == given.dry_run
      and not given.list
  }

  claim before list_heights(from) {
    last cli.read<Options>(_, _, _, _, _) returned given and from == given.path() and given.list
  }

  // After a valid command line, 0 means that the run finished, and flagged no route.
  claim if result == 0 {
    after cli.read<Options>(_, _, _, _, _) returned given {
      if given.list {
        last list_heights returned listed and not listed.has_flags
      } else {
        last update_books returned summary and not summary.has_flags and summary.unsaved.is_empty()
      }
    }
  }

  // A run that's refused changes no book.
  claim if result == 2 { folder.File.save never called }

  // A book that can't be saved never passes for a finished run.
  claim if folder.File.save failed _ { result == 3 }

  options = cli.read<Options>("levelbook") catch e { return cli.report(e) }
  path = options.path()
  summary = {
    if options.list { list_heights(path) } else { update_books(path, options.dry_run) }
  } catch failure {
    match failure {
      io.Error(cause) => messages.complain("{cause.unquoted()}")
      folder.Problem(problem) => messages.explain_problem(problem)
      Mistakes(found) => messages.name_mistakes(found)
    }

    return exit_refused
  }

  // Nothing is printed until now, so that a closed pipe can't end the run halfway through the
  // saves.
  finish(summary, is_list: options.list)
}
