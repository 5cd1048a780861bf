// What becomes of the books when a save fails, the machine fails or someone else is at work.
import sim
import system
import server/scenarios {
  CommandResult, check_all_or_nothing, check_concurrent, main_host, read_file, run_command,
  start_command, write_file,
}
import /src/main {
  edit_file, example, is_untouched, is_updated, main_and_spur, main_book, report, set_mode,
  spur_book, text_of, updated_main_book, updated_spur_book, with_dike,
}
import /src/samples { flat_route }

fn still_needs(name: Str, advice: Str, cause: Str) -> Text {
  "levelbook: {name} still needs its change; {advice} (dike/{name}: {cause})\n"
}

fn still_denied(name: Str) -> Text {
  still_needs(name, "make it writable, as well as its folder, and run again", "access is denied")
}

test "a read-only book doesn't hold up the others" with scenarios {
  with_dike(example, () => {
    old_book = flat_route("old", ["BM-102", "X", "BM-102"])
    write_file("dike/2019.book", old_book)
    set_mode("dike/2019.book", 0o444)
    edit_file("marks.txt", "2.6452", "2.6412")
    planned = run_command("-n dike")
    expect planned.exit_code == 0 and planned.stdout.contains("would update 2019.book\n")

    (whole_report, _) = planned.stdout.cut_text("would update")
    expect run_command("dike") == CommandResult {
      exit_code: 3,
      stdout: "{whole_report}updated north.book\nupdated ramp.book\n",
      stderr: still_denied("2019.book"),
    }

    expect text_of("2019.book") == old_book
    expect text_of("north.book").contains("| 2.6412 |")
    expect text_of("ramp.book").contains("| 3.3650 |")
  })
}

test "a reader that goes away doesn't stop the books from being saved" with scenarios {
  with_dike(main_and_spur, () => {
    process = start_command("dike")
    process.close_output()
    expect process.wait_for_exit(1m) == 141
    expect text_of("2026/spur.book") == updated_spur_book
    expect text_of("main.book") != main_book
  })
}

test "a book that isn't saved is named, with exit code 3, even if the reader went away"
    with scenarios {
  with_dike(main_and_spur, () => {
    set_mode("dike/2026/spur.book", 0o444)
    before = scenarios.checkpoint()
    process = start_command("dike")
    process.close_output()
    expect process.wait_for_exit(1m) == 3
    expect before.was_logged("2026/spur.book still needs its change")
    expect text_of("main.book") == updated_main_book
  })
}

test "on a full disk, the report is printed, and each book is named" with scenarios {
  with_dike(main_and_spur, () => {
    main_host().edit_disk(disk => { disk.free_bytes = 0 })
    expect run_command("dike") == CommandResult {
      exit_code: 3,
      stdout: report,
      stderr: ["2026/spur.book", "main.book"]
        .map(name => still_needs(name, "run again to finish", "the disk is full"))
        .join(""),
    }

    expect is_untouched()
  })
}

type Obstacle = nothing | read_only | read_only_folder | busy
data DrawnBook { obstacle: Obstacle, is_up_to_date: Bool }
type DrawnBooks = List<DrawnBook> where 1 <= it.size <= 4

fn open_to_write(path: Path) -> system.OpenFile {
  main_host().edit_disk(disk => {
    with Fs, Disk, FileInfo, FileControl = edit disk {
      :ok(file) = Disk.open(:path(path), :write, :default) else panic("the book can't be opened")
      file
    }
  })
}

test "each book that can be saved gets what it would in a run where all can" (
  books: DrawnBooks,
  is_flagged: Bool,
) with scenarios {
  with_dike([], () => {
    // Each book takes a height from the one before it. The folder "free" has no obstacles.
    names = List.filled_by(books.size, at => "s{at}/b.book")
    official = "A | 0\nP0 | {if is_flagged { "0.2" } else { "0.002" }}\n"
    for top in ["dike", "free"] { write_file("{top}/marks.txt", official) }
    for at, name in names {
      write_file("free/{name}", flat_route("r{at}", ["P{at}", "P{at + 1}", "A"]))
    }

    new = names.map(name => read_file("free/{name}"))
    expect run_command("free").exit_code == if is_flagged { 1 } else { 0 }
    filled = names.map(name => read_file("free/{name}"))

    var open_files = List<system.OpenFile>()
    var expected = List<Text?>()
    var updates = ""
    var complaints = ""
    for at, book in books {
      before = if book.is_up_to_date { filled[at] } else { new[at] }
      write_file("dike/{names[at]}", before else panic("the book was written"))
      match book.obstacle {
        :nothing => {}
        :read_only => set_mode("dike/s{at}/b.book", 0o444)
        :read_only_folder => set_mode("dike/s{at}", 0o555)
        :busy => open_files.push(open_to_write("dike/s{at}/b.book"))
      }

      expected.push(if book.obstacle is :nothing { filled[at] } else { before })
      if book.is_up_to_date { continue }
      match book.obstacle {
        :nothing => updates.add("updated {names[at]}\n")
        :read_only | :read_only_folder => complaints.add(still_denied(names[at]))
        :busy => complaints.add(
          still_needs(names[at], "close the program that has it open, and run again", "it's busy")
        )
      }
    }

    planned = run_command("-n dike")
    expect planned.exit_code == if is_flagged { 1 } else { 0 }
    expect run_command("--list dike") == run_command("--list free")
    expect run_command("dike") == CommandResult {
      exit_code: if complaints.is_empty() { planned.exit_code } else { 3 },
      stdout: planned.stdout.cut_text("would update").0 + updates,
      stderr: complaints,
    }

    expect names.map(name => read_file("dike/{name}")) == expected
    open_files.clear()
  })
}

test "whatever fails, each book is whole, and another run finishes the work" with scenarios {
  with_dike(main_and_spur, () => {
    outcome = simulate(() => run_command("dike"))
    expect text_of("main.book") == main_book or text_of("main.book") == updated_main_book
    expect text_of("2026/spur.book") == spur_book or text_of("2026/spur.book") == updated_spur_book
    if outcome.exit_code == 0 { expect is_updated() }
    if outcome.exit_code == 2 { expect is_untouched() }
    for (name, was) in [("main.book", main_book), ("2026/spur.book", spur_book)] {
      if text_of(name) == was { expect not outcome.stdout.contains("updated {name}\n") }
    }

    expect run_command("dike").exit_code == 0
    expect is_updated()
  })
}

test "one book's update is all or nothing, even if the power fails twice" with scenarios {
  with_dike(main_and_spur, () => {
    write_file("dike/main.book", updated_main_book)
    check_all_or_nothing("dike")
  })
}

test "two runs at once act as if one came after the other" with scenarios {
  with_dike(
    main_and_spur,
    () => check_concurrent(each("dike", "-n dike"), each("dike", "-n dike", "--list dike")),
  )
}

// What becomes of a remark that an editor saves during a run.
type Race = read_by_run | stops_run | lost | saved_after_run

// Editors take no lock, so there's a gap between the library's last comparison of the file and its
// rename, which is five file operations. The owner has accepted that, as NOTES.md says.
test "an edit during a run is kept, unless it comes just as the book is replaced" with scenarios {
  remark = "# Gate locked.\n"
  var races = List<Race>()
  for operation in 1..=60 {
    with_dike(main_and_spur, () => {
      write_file("dike/2026/spur.book", updated_spur_book)
      (run, edited) = sim.pause_at_file_operation(
        operation,
        1m,
        () => run_command("dike"),
        _ => write_file("dike/main.book", main_book + remark),
      )
      if operation == 60 { expect edited is none }  // So no operation was left out.
      if edited is none { return }

      book = text_of("main.book")
      races.push(match run.exit_code {
        0 if book == updated_main_book + remark => :read_by_run
        3 if book == main_book + remark => :stops_run
        0 if book == updated_main_book => :lost
        0 if book == main_book + remark => :saved_after_run
        else => panic("exit code {run.exit_code}, with {book}")
      })
    })
  }

  expect races.count(race => race is :lost) <= 5
  races.dedup()
  expect races == [:read_by_run, :stops_run, :lost, :saved_after_run]
}
