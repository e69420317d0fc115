// What the command's tests share: sample logs, ways to run the real main on a simulated machine,
// and what it's expected to print.
import server/scenarios {
  Checkpoint, CommandResult, mail_relay_address, move_clock, run_command, set_peer, start_command,
}
import ../main

pub const day_log = """
  # A fault that gets worse and is then repaired, and a blip on another link.
  2020-01-05T08:00:00Z east lost-checks raised
  2020-01-05T08:00:01Z west mac-status raised
  2020-01-05T08:00:02Z west mac-status cleared
  2020-01-05T08:01:00Z east cross-connection raised
  2020-01-05T08:05:00Z east cross-connection cleared
  2020-01-05T08:05:04Z east lost-checks cleared
  """

pub const first_alarm = "2020-01-05T08:00:02.500Z ALARM east: lost-checks (priority 3)\n"
pub const second_alarm = "2020-01-05T08:01:02.500Z ALARM east: cross-connection (priority 5)\n"
pub const the_reset = "2020-01-05T08:05:14.000Z RESET east: all defects clear\n"

pub const day_subjects: List<Text> = [
  "ALARM east: lost-checks (priority 3)",
  "ALARM east: cross-connection (priority 5)",
  "RESET east: all defects clear",
]

// Runs `scene` on a machine that has day.log, and a relay named "smtp".
pub fn with_tool(scene: fn()) {
  settings: [Str] = ["SMTP={mail_relay_address("smtp")}"]
  scenarios.run(
    main.main,
    autostart: false,
    settings: settings,
    files: [("day.log", day_log)],
    scene,
  )
}

// The simulated clock starts earlier, so a log from 2026 would be dated after the present.
pub fn move_to_2027() { move_clock(Moment.from_seconds(1_800_000_000) - Clock.now()) }

pub const addresses = "--from cfm@example.net --to ops@example.net"

pub fn preview(arguments: Str, input: Str = "") -> CommandResult {
  run_command("--dry-run {arguments}", input: input)
}

pub fn send(arguments: Str) -> CommandResult { run_command("{addresses} {arguments}") }

pub fn start_sending(arguments: Str) -> scenarios.HostProcess {
  start_command("{addresses} {arguments}")
}

// These go on from the state file cfm.state.
pub fn send_on(arguments: Str) -> CommandResult { send("--state cfm.state {arguments}") }

pub fn preview_on(arguments: Str) -> CommandResult { preview("--state cfm.state {arguments}") }

pub fn mark(arguments: Str) -> CommandResult {
  run_command("--state cfm.state --mark-sent {arguments}")
}

pub fn status() -> CommandResult { run_command("--state cfm.state --status") }

pub fn start_sending_on(arguments: Str) -> scenarios.HostProcess {
  start_sending("--state cfm.state {arguments}")
}

// Mails the first alarm, and leaves the second alarm and the reset waiting.
pub fn fail_after_first_alarm() {
  expect send_on("day.log --until 2020-01-05T08:00:30Z") == printed([first_alarm])
  set_peer("smtp", :down)
  expect send_on("day.log").exit_code == 3
  set_peer("smtp", :ok)
}

pub fn printed(lines: [Str]) -> CommandResult { CommandResult { stdout: lines.join("") } }

pub fn failed(exit_code: Int, message: Str) -> CommandResult {
  CommandResult { exit_code, stderr: "cfm-mailer: {message}\n" }
}

pub fn passed_over(count: Str, lines: [Str] = []) -> CommandResult {
  stderr = "cfm-mailer: passed over {count} that earlier runs took or went past\n"
  CommandResult { ..printed(lines), stderr }
}

// The subject of each mail that has reached the relay for the operations list.
pub fn mailed_subjects() -> List<Text> {
  Checkpoint {}.outgoing_calls("MAIL ops@example.net").map(call => call.header("subject"))
}

// The subject of each mail that a run printed, which is its line less the time.
pub fn printed_subjects(result: CommandResult) -> List<Text> {
  result.stdout.lines().map(line => "{line.cut(' ').1 else ""}")
}

// Tenths of a second. If each mail takes ten seconds, a signal may come during any of day.log's.
pub type Tenths = Int where 1 <= it <= 300
