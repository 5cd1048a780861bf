// Words and prints what a run has to say about its files.
import io
import printf
import ./folder { UnsavedBook }
import ./text_file { Mistakes }

// A closed pipe ends the run here, with exit code 141, unless there's more that has to be said.
pub fn print_lines(lines: [Text], has_more_to_say: Bool) {
  var text = ""
  for line in lines { text.add("{printf.replace_control_chars(line)}\n") }
  if has_more_to_say { io.write_stdout(text) } else { io.with_stdout(add => add(text)) }
}

// The report's last lines, which name the books that were saved, or in a dry run would be.
pub fn change_lines(changed: [Text], saved: [Text], is_dry_run: Bool) -> List<Text> {
  if changed.is_empty() { return ["no book needed a change"] }
  if is_dry_run { return changed.map(name => "would update {name}") }
  saved.map(name => "updated {name}")
}

pub fn complain(message: Str) { print_error("levelbook: {message}") }

fn print_error(line: Str) { io.print_error(printf.replace_control_chars(line)) }

pub fn name_mistakes(found: Mistakes) {
  for mistake in found.all { print_error("{mistake}") }
  complain("no book was changed")
}

pub fn explain_problem(problem: folder.Problem) {
  match problem {
    :other_marks(lists) => for list in lists { complain(other_marks_advice(list)) }
    :bad_marks_link => complain(
      "marks.txt: this is a link that can't be followed; put a copy of the file in its place"
    )
    :stray_link(name) => complain(
      "{name}: this link may lead to books that wouldn't be updated; "
        + "put what it leads to in its place, or start its name with a dot"
    )
    :no_books => complain("the folder has no field books (*.book)")
  }
}

fn other_marks_advice(list: folder.OtherMarks) -> Text {
  advice = match list.location {
    :in_subfolder => "merge the two, rename this one, or run the subfolder by itself"
    :beside_own => "merge the two, or rename this one"
  }

  "{list.name}: only FOLDER's own marks.txt counts; {advice}"
}

pub fn name_unsaved(book: UnsavedBook) {
  advice = match book.cause.reason {
    :denied | :read_only => "make it writable, as well as its folder, and run again"
    :busy => "close the program that has it open, and run again"
    else => "run again to finish"
  }

  complain("{book.name} still needs its change; {advice} ({book.cause.unquoted()})")
}
