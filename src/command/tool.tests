// Runs the real main on a simulated machine, for main.tests and the other tests in this folder.
import server/scenarios { CommandResult, run_command }
import /src/helpers { Job, sheet_headings }
import /src/main

pub const village: [u8] = embed "../../examples/village.csv"
pub const village_plan: [u8] = embed "../../examples/village.txt"
pub const village_answers: [u8] = embed "../../examples/answers.csv"
const cases = embed "../../test/cases/"

pub const usual_options = "--tolerance 5 --rate 7.25 --from 2027-01-07"

// The machine starts with village.csv on its disk.
pub fn with_tool(scene: fn()) {
  scenarios.run(main.main, autostart: false, files: [("village.csv", village)], scene)
}

pub fn village_with(options: Str) -> Text { run_command("village.csv {options}").stdout }

// Plans the parcels around these rows of a sheet.
pub fn run_with_answers(parcels: Str, rows: Str, options: Str) -> CommandResult {
  scenarios.write_file("answers.csv", sheet_headings + rows)
  run_command("- --answers answers.csv {options}", input: parcels)
}

pub fn case_file(name: Str) -> Text {
  (_, bytes) = cases.first_where(file => file.0 == name) else panic("test/cases has the file")
  bytes.utf8_lossy()
}

pub fn options_of(job: Job) -> Text {
  terms = job.terms
  until = if terms.last_day is some(last_day) { " --until {last_day}" } else { "" }
  period = "--from {terms.first_day}{until}"
  "--tolerance {terms.tolerance} --rate {terms.rate} --circle {job.max_size} {period}"
}
