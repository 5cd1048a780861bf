// Runs on books that have intermediate sights.
import server/scenarios { CommandResult, run_command, write_file }
import /src/main { Dike, expect_mistake, text_of, with_dike }

const sighted_crest = """
  route crest
  point | back | fore | distance | design | corr mm | height | note | remark
  A | 1.500 | | | | | | |
  K1 | | IS 0.110 | | 3.400 | | | | sheep track
  K2 | | IS 0.095 | | 3.400 | | | |
  TP | 1.200 | 0.100 | 100 | | | | |
  K3 | | IS 1.203 | | 3.395 | | | |
  B | | 2.098 | 150 | | | | |

  """

const sighted_ramp = """
  route ramp
  point | back | fore | distance | design | corr mm | height | note | remark
  TP | 1.000 | | | | | | |
  K2 | | IS 1.000 | | 3.400 | | | |
  C | | IS 2.400 | | | | | |
  K1 | 1.300 | 1.400 | 20 | | | | |
  TP | | 0.901 | 20 | | | | |

  """

const sighted_steps = """
  route steps
  point | back | fore | distance | design | corr mm | height | note | remark
  K1 | 1.000 | | | | | | |
  S | | IS -0.500 | | 4.500 | | | |
  K1 | | 1.000 | 10 | | | | |

  """

const sighted_section: Dike = [
  ("marks.txt", "A | 2.0000\nB | 2.5000\nC | 1.9980\n"),
  ("crest.book", sighted_crest),
  ("ramp.book", sighted_ramp),
]

test "sights and checks follow revisions, until their route is held" with scenarios {
  with_dike(sighted_section, () => {
    filled = """
      crest.book:1: route crest: error +2.0 mm, limit 6.0 mm; 6 heights filled in
      crest.book:4:   K1 is 10.8 mm below design height
      ramp.book:1: route ramp: error -1.0 mm, limit 2.4 mm; 5 heights filled in
      ramp.book:4:   K2 is 0.3 mm below design height
      ramp.book:5:   C reads +1.7 mm from its official height
      2 routes, 0 out of tolerance, 0 not updated; 2 crest points below design height
      updated crest.book
      updated ramp.book

      """
    expect run_command("dike") == CommandResult { stdout: filled }
    expect text_of("crest.book").contains("|         | 3.3892 | LOW by 10.8 mm ")
    expect text_of("ramp.book").contains("|         | 1.9997 | check +1.7 mm ")

    write_file("dike/marks.txt", "A | 2.0000\nB | 2.4960\nC | 1.9980\n")
    revised = """
      crest.book:1: route crest: error +6.0 mm, limit 6.0 mm; 5 heights changed, by up to -4.0 mm
      crest.book:4:   K1 is 12.4 mm below design height
      crest.book:7:   K3 is 4.0 mm below design height
      ramp.book:1: route ramp: error -1.0 mm, limit 2.4 mm; 5 heights changed, by up to -1.6 mm
      ramp.book:4:   K2 is 1.9 mm below design height
      ramp.book:5:   C reads +0.1 mm from its official height
      2 routes, 0 out of tolerance, 0 not updated; 3 crest points below design height
      updated crest.book
      updated ramp.book

      """
    expect run_command("dike") == CommandResult { stdout: revised }

    write_file("dike/marks.txt", "A | 2.0000\nB | 2.4800\nC | 1.9900\n")
    held = """
      crest.book:1: route crest: OUT OF TOLERANCE; error +22.0 mm, limit 6.0 mm; 5 heights changed, by up to -16.0 mm
      crest.book:4:   K1 is 18.8 mm below design height (OUT OF TOLERANCE)
      crest.book:5:   K2 is 3.8 mm below design height (OUT OF TOLERANCE)
      crest.book:7:   K3 is 20.0 mm below design height (OUT OF TOLERANCE)
      ramp.book:1: route ramp: NOT UPDATED; it gets no height from crest
      ramp.book:4:   K2 is 1.9 mm below design height (NOT UPDATED)
      ramp.book:5:   C reads +8.1 mm from its official height (NOT UPDATED)
      2 routes, 1 out of tolerance, 1 not updated; 4 crest points below design height
      updated crest.book
      updated ramp.book

      """
    expect run_command("dike") == CommandResult { exit_code: 1, stdout: held }
    expect text_of("ramp.book").contains("| 1.9981 | NOT UPDATED; check +8.1 mm ")
  })
}

test "a survey starts on the turning point, and not the sight, of the same name" with scenarios {
  with_dike(sighted_section, () => {
    write_file("dike/steps.book", sighted_steps)
    expected = """
      crest.book:1: route crest: error +2.0 mm, limit 6.0 mm; 6 heights filled in
      crest.book:4:   K1 is 10.8 mm below design height
      ramp.book:1: route ramp: error -1.0 mm, limit 2.4 mm; 5 heights filled in
      ramp.book:4:   K2 is 0.3 mm below design height
      ramp.book:5:   C reads +1.7 mm from its official height
      steps.book:1: route steps: error 0.0 mm, limit 1.2 mm; 3 heights filled in
      steps.book:4:   S is 0.3 mm below design height
      3 routes, 0 out of tolerance, 0 not updated; 3 crest points below design height
      would update crest.book
      would update ramp.book
      would update steps.book

      """
    expect run_command("-n dike") == CommandResult { stdout: expected }

    scenarios.remove_file("dike/ramp.book")
    refusal = "K1 is an intermediate sight, at crest.book:4, so no route can start or end on it"
    expect_mistake("steps.book:3: {refusal}\nsteps.book:5: {refusal}")
  })
}

test "a row that's half a sight and half a turning point stops the run" with scenarios {
  with_dike(sighted_section, () => {
    write_file("dike/crest.book", sighted_crest.replace("IS 0.095 | |", "IS 0.095 | 25 |"))
    expect_mistake("crest.book:5: an intermediate sight has no back reading, no distance and no @")

    write_file("dike/crest.book", sighted_crest.replace("IS 1.203 | |", "1.203 | 25 |"))
    expect_mistake("crest.book:7: the back reading is missing")
  })
}
