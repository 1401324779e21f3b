// These tests run the real main on a simulated machine.
import json
import server/scenarios { CommandResult, run_command, start_command, write_file }
import sightlines/plan { Plan, Seat, WallArea, Window }
import /samples

const example: [u8] = embed "../../examples/class-4.json"

fn with_tool(scene: fn()) { scenarios.run(main, autostart: false, scene) }

fn run_on(command: Str, sample: Plan) -> CommandResult {
  write_file("plan.json", json.encode(sample))
  run_command("{command} plan.json")
}

test "a class that passes gets just its grades" with scenarios {
  stdout = """
    Seat  Pupil   Lessons  Discussion  Sees  Seen by
    A     Asha    good     good        1/1   1/1
    B     Bikash  good     good        1/1   1/1

    Pupils who pass: 2 of 2 for lessons, 2 for discussion.

    """
  with_tool(() => {
    expect run_on("check", samples.two_pupils()) == CommandResult { stdout }
  })
}

test "a pupil who fails is given the reasons, and the exit code is 1" with scenarios {
  var sample = samples.two_pupils()
  sample.seats[0].facing = 300
  sample.pupils[0].max_turn = 59
  stdout = """
    Seat  Pupil   Lessons  Discussion  Sees  Seen by
    A     Asha    FAIL     FAIL        0/1   0/1
    B     Bikash  good     FAIL        0/1   0/1

    Pupils who pass: 1 of 2 for lessons, 0 for discussion.

    Seat A (Asha)
      can't see the teacher: needs a turn of 60 degrees (limit 59)
      can't see the board: needs a turn of 97 degrees (limit 59)
      can't see Bikash: needs a turn of 150 degrees (limit 59)
      isn't seen by Bikash: the signer can't turn far enough

    Seat B (Bikash)
      can't see Asha: the signer can't turn far enough
      isn't seen by Asha: needs a turn of 150 degrees (limit 59)

    """
  with_tool(() => {
    expect run_on("check", sample) == CommandResult { exit_code: 1, stdout }
  })
}

test "both commands count a pupil who fails only for lessons, or only for discussion"
    with scenarios {
  var sample = samples.two_pupils()
  (max_distance, max_turn, row, totals) = each(
    (400, 90, "A     Asha    FAIL     good        1/1   1/1", "1 of 2 for lessons, 2"),
    (700, 60, "A     Asha    good     FAIL        0/1   1/1", "2 of 2 for lessons, 1"),
  )
  sample.pupils[0].max_distance = max_distance
  sample.pupils[0].max_turn = max_turn
  stdout = "No single swap would help without harming someone.\n\nStill failing: Asha.\n"
  with_tool(() => {
    checked = run_on("check", sample)
    expect checked.exit_code == 1 and checked.stdout.lines()[1] == row
    expect checked.stdout.lines()[4] == "Pupils who pass: {totals} for discussion."
    expect run_on("swaps", sample) == CommandResult { stdout }
  })
}

test "an empty seat that fails isn't a failing pupil" with scenarios {
  var sample = samples.two_pupils()
  sample.seats.push(Seat { name: "C", x: 600, y: 500, facing: 180 })
  with_tool(() => {
    checked = run_on("check", sample)
    expect checked.exit_code == 0
    expect checked.stdout.lines()[3] == "C     empty   FAIL     FAIL        0/2   0/2"
    expect checked.stdout.lines()[5] == "Pupils who pass: 2 of 2 for lessons, 2 for discussion."
  })
}

test "the example's report names each obstruction" with scenarios {
  stdout = """
    Seat  Pupil   Lessons  Discussion  Sees  Seen by
    A     Asha    FAIL     FAIL        4/5   4/5
    B     Bikash  good     good        5/5   5/5
    C     Dolma   good     fair        4/5   5/5
    D     Kiran   FAIL     FAIL        4/5   5/5
    E     empty   good     fair        5/6   5/6
    F     Maya    FAIL     FAIL        4/5   5/5
    G     Pasang  FAIL     FAIL        4/5   1/5

    Pupils who pass: 2 of 6 for lessons, 2 for discussion.

    Seat A (Asha)
      can't see the teacher: hands hidden by the table
      can't see the board: board hidden by the table
      can't see Pasang: face and hands hidden by Kiran
      isn't seen by the teacher: face and hands hidden by the table
      isn't seen by Pasang: face and hands hidden by Kiran

    Seat C (Dolma)
      can't see Pasang: needs a turn of 94 degrees (limit 90)

    Seat D (Kiran)
      can't see the teacher: 422 cm away (limit 400)
      can't see the board: 431 cm away (limit 400)
      can't see Pasang: needs a turn of 141 degrees (limit 90)

    Seat E (empty)
      can't see Pasang: face and hands hidden by the pillar; needs a turn of 138 degrees (limit 90)
      isn't seen by Pasang: face and hands hidden by the pillar

    Seat F (Maya)
      can't see the teacher: glare from the yard window behind the face and hands
      can't see Pasang: needs a turn of 97 degrees (limit 90)

    Seat G (Pasang)
      can't see the teacher: face and hands hidden by the pillar; 567 cm away (limit 550)
      can't see the board: board hidden by the pillar; board hidden by Maya; 561 cm away (limit 550)
      can't see Asha: face and hands hidden by Kiran
      isn't seen by the teacher: face and hands hidden by the pillar; 567 cm away (limit 550)
      isn't seen by Asha: face and hands hidden by Kiran
      isn't seen by Dolma: needs a turn of 94 degrees (limit 90)
      isn't seen by Kiran: needs a turn of 141 degrees (limit 90)
      isn't seen by Maya: needs a turn of 97 degrees (limit 90)

    """
  with_tool(() => {
    expect run_on("check", Plan.from_json(example)) == CommandResult { exit_code: 1, stdout }
  })
}

test "the teacher is named when in the way, and so is the right one of several windows" {
  var sample = samples.two_pupils()
  sample.teacher.x = 400
  sample.board.shiny = true
  on = WallArea { wall: :front, from: 350, to: 450, bottom: 100, top: 280 }
  sample.windows = [
    Window { name: "the side window", on: WallArea { ..on, wall: :left } },
    Window { name: "the back window", on: WallArea { ..on, wall: :back } },
    Window { name: "the high window", on: WallArea { ..on, bottom: 170 } },
  ]
  lines = check_seats(Classroom(sample)).output.lines()
  expect lines.last_items(4).join("\n") == """
    Seat B (Bikash)
      can't see the teacher: glare from the high window behind the face
      can't see the board: board hidden by the teacher; it reflects the back window
      can't see Asha: glare from the side window behind the face
    """
}

test "the example's swaps say who moves and who gains" with scenarios {
  stdout = """
    Make these changes in order. It's safe to stop after any of them.

    1. Move Asha from seat A to D, and Kiran from seat D to A.
       Asha: now sees the teacher; lessons FAIL to good; discussion FAIL to fair
       Bikash: discussion good to fair
       Kiran: now sees the teacher; discussion FAIL to fair

    2. Move Pasang from seat G to E.
       Asha: discussion fair to good
       Dolma: discussion fair to good
       Pasang: now sees the teacher; lessons FAIL to good; discussion FAIL to good

    3. Move Kiran from seat A to E, and Pasang from seat E to A.
       Kiran: lessons FAIL to good; discussion fair to good
       Pasang: lessons good to fair; discussion good to fair

    4. Move Dolma from seat C to A, and Pasang from seat A to C.
       Bikash: discussion fair to good
       Dolma: lessons good to fair; discussion good to fair
       Pasang: lessons fair to good; discussion fair to good

    Still failing: Maya.

    """
  with_tool(() => {
    expect run_on("swaps", Plan.from_json(example)) == CommandResult { stdout }
  })
}

// The passes in the table that `check` prints, such as ("pupil 2", "lessons").
fn printed_passes(sample: Plan) -> List<(Text, Text)> {
  output = check_seats(Classroom(sample)).output
  var passes = List<(Text, Text)>()
  for row in output.lines()[1..1 + sample.seats.size] {
    [_, "pupil", number, lessons, discussion, ..] = row.words().list() else continue
    if lessons != "FAIL" { passes.push(("pupil {number}", "lessons")) }
    if discussion != "FAIL" { passes.push(("pupil {number}", "discussion")) }
  }

  passes
}

test "a teacher who makes the printed moves, and checks after each, sees no pass lost" (seed: u32) {
  set_time_limit(120s)
  var sample = samples.scattered(seed)
  output = suggest_swaps(Classroom(sample)).output
  for line in output.lines() {
    (_, some(moves)) = line.cut_text(". Move ") else continue
    had = printed_passes(sample)
    for move in moves.trim_suffix(".").split_text(", and ") {
      ["pupil", number, "from", "seat", from, "to", to] =
        move.words().list() else panic("not a move")
      edit pupil = sample.pupils.first_where(p => p.name == "pupil {number}") else panic("no pupil")
      expect pupil.seat == from
      pupil.seat = to
    }

    has = printed_passes(sample)
    expect had.all(pass => has.has(pass))
  }

  passes = printed_passes(sample)
  names = sample.pupils.map(pupil => pupil.name)
  failing = names.filter(name => passes.count(pass => pass.0 == name) < 2).join(", ")
  ending = if failing.is_empty() { "Every pupil passes" } else { "Still failing: {failing}" }
  expect output.ends_with("\n{ending}.\n")
}

test "a class that needs no swaps is told so" with scenarios {
  stdout = "No single swap would help without harming someone.\n\nEvery pupil passes.\n"
  with_tool(() => {
    expect run_on("swaps", samples.two_pupils()) == CommandResult { stdout }
  })
}

test "a name may be in Nepali, but can't control the terminal" with scenarios {
  var sample = samples.two_pupils()
  sample.pupils[0].name = "आशा\u{1b}"
  sample.pupils[0].max_turn = 0
  with_tool(() => {
    stdout = run_on("check", sample).stdout
    expect stdout.contains("Seat A (आशा\u{fffd})") and not stdout.contains("\u{1b}")
  })
}

test "a plan that can't be used exits with 2" with scenarios {
  with_tool(() => {
    expect run_command("check x")
      == CommandResult { exit_code: 2, stderr: "sightlines: \"x\": no such file or folder\n" }
    expect run_on("check", Plan { ..samples.two_pupils(), pupils: [] })
      == CommandResult { exit_code: 2, stderr: "sightlines: the plan has no pupils\n" }
  })
}

test "a damaged plan is judged or refused, without a panic" (position: u16, new_byte: u8?) {
  var input = copy example
  index = Int(position) % input.size
  if new_byte is some(byte) { input[index] = byte } else { input.truncate(index) }
  classroom = Classroom(Plan.from_json(input)) catch _ { return }
  expect check_seats(classroom).output.starts_with("Seat")
}

test "a reader that goes away ends the tool with 141" with scenarios {
  with_tool(() => {
    write_file("plan.json", example)
    process = start_command("check plan.json")
    process.close_output()
    expect process.wait_for_exit(1m) == 141
  })
}
