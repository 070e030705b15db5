// These tests run the real main on a simulated machine.
import json
import server/scenarios { CommandResult, run_command, start_command, write_file }
import ./grading/jobs { Description, ProcessDescription }
import ./grading/model_report { expected_report }
import ./grading/worlds
import ./grading/samples { court_grades, erika, grades_json, job_json, process, task }

const report: Str = embed "../examples/report.txt"

fn with_tool(scene: fn()) {
  scenarios.run(main, autostart: false, files: [("grades", grades_json), ("job", job_json)], scene)
}

fn failure(exit_code: u8, message: Str) -> CommandResult {
  CommandResult { exit_code, stderr: "jobgrade: {message}\n" }
}

test "the example is explained" with scenarios {
  with_tool(() => {
    expect run_command("grades job") == CommandResult { stdout: report }
  })
}

const readme: Str = embed "../README.md"
const small_grades: Str = embed "../examples/small_grades.json"
const small_job: Str = embed "../examples/small_job.json"

test "the README's example runs as it's shown" with scenarios {
  with_tool(() => {
    expect readme.contains("```json\n{small_grades}```")
    expect readme.contains("```json\n{small_job}```")

    write_file("grades", small_grades)
    write_file("job", small_job)
    expect readme.contains("```text\n{run_command("grades job").stdout}```")
  })
}

test "the command prints the model's report" (seed: u64) with scenarios {
  with_tool(() => {
    world = worlds.draw(seed)
    write_file("grades", worlds.grades_json(world))
    write_file("job", worlds.job_json(world))
    expect run_command("grades job") == CommandResult { stdout: expected_report(world, 4) }
  })
}

test "the report is the same whoever holds the job, and whatever they earn" with scenarios {
  with_tool(() => {
    expect job_json.contains(erika)

    other = each(
      "null",
      `{"name": "Ayşe Yılmaz", "salary": 99000}`,
      `{"salary": "3.650,00 €"}`,
      `{"name": "a", "name": "b"}`,
      `{"name": "\ud83d", "salary": 1e99999}`,
      "[".repeat(20_000) + "]".repeat(20_000),
    )
    write_file("job", job_json.replace(erika, other))
    expect run_command("grades job") == CommandResult { stdout: report }
  })
}

// The one entry of the example's report that takes more than two disputes.
const all_three_disputes = """
    "Hardship cases are separate" and "Advice is part of an application" and "Checking is part of filing" together give E5
      thorough knowledge goes from 77.50% to 100.00%
      varied knowledge goes from 77.50% to 40.50%
      independent work goes from 42.50% to 10.50%

  """

test "the report says when combinations of disputes were left untried" with scenarios {
  with_tool(() => {
    expect report.contains(all_three_disputes)
    expect run_command("grades job --together 2").stdout
      == report.replace(all_three_disputes, "")
        + "  combinations of more than 2 disputes weren't tried\n"
    expect run_command("grades job --together 3").stdout == report
    expect run_command("grades job --together 0").exit_code == 2
  })
}

test "input that's refused gets no grade" with scenarios {
  with_tool(() => {
    write_file("short", job_json.replace("22.5", "22"))
    expect run_command("grades short")
      == failure(1, "job description: the time shares total 99.50%, and must total exactly 100%")

    write_file("twice", grades_json.replace("E6", "E5"))
    expect run_command("twice job") == failure(1, `grade definitions: grade "E5" is defined twice`)
  })
}

fn run_on_clerk(processes: List<ProcessDescription>) -> CommandResult {
  write_file("grades", court_grades())
  write_file("job", json.encode(Description { title: "Registry clerk", processes }))
  run_command("grades job")
}

test "three shares of 33.33% don't make a whole job" with scenarios {
  with_tool(() => {
    answer = run_on_clerk([
      process("Files kept", [task("Keep files", 33.33, "registry: ordinary")]),
      process("Hearings recorded", [task("Take minutes", 33.33, "minutes: verbatim")]),
      process("Post delivered", [task("Carry post", 33.33)]),
    ])

    expect answer
      == failure(1, "job description: the time shares total 99.99%, and must total exactly 100%")
  })
}

test "tasks whose names differ only in case and space are refused" with scenarios {
  with_tool(() => {
    answer = run_on_clerk([
      process("Files kept", [task("Keep files", 50, "registry: ordinary")]),
      process("Post delivered", [task("KEEP FILES ", 50)]),
    ])

    expect answer == failure(1, `job description: task "KEEP FILES " is listed twice`)
  })
}

test "a missing file or argument exits with 2" with scenarios {
  with_tool(() => {
    expect run_command("grades x") == failure(2, `"x": no such file or folder`)
    expect run_command("grades").exit_code == 2
  })
}

test "a reader that goes away ends the tool with 141" with scenarios {
  with_tool(() => {
    running = start_command("grades job")
    running.close_output()
    expect running.wait_for_exit(1m) == 141
  })
}

// Changes one byte of either file, or cuts it off there.
test "damaged input is refused or graded, with no panic" (
  in_job: Bool,
  position: u16,
  new_byte: u8?,
) {
  var grades = copy grades_json.bytes, description = copy job_json.bytes
  edit damaged = if in_job { description } else { grades }
  at = Int(position) % damaged.size
  if new_byte is some(byte) { damaged[at] = byte } else { damaged.truncate(at) }

  job = Job.from_json(Scheme.from_json(grades), description) catch _ { return }
  expect reports.explain(job).contains("\nGrades\n")
}
