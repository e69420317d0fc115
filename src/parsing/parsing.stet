// Reads the lines of a continuity-check log, such as:
//
//     2027-01-05T08:00:00Z oslo-bergen/12 lost-checks raised
pub module

import cfm { Action, Change, Defect, Entry }
import time

pub type Problem =
  | bad_line_end
  | not_utf8
  | field_count
  | bad_time
  | bad_point
  | unknown_defect
  | unknown_action

pub fn Problem.message(self) -> Text {
  match self {
    :bad_line_end => "expected each line to end with LF or CR LF"
    :not_utf8 => "the line isn't UTF-8"
    :field_count => "expected four fields: a time, a point, a defect, and raised or cleared"
    :bad_time => "expected a time with its zone, such as 2027-01-05T08:00:00Z"
    :bad_point => "the point's name has a character that can't be printed"
    :unknown_defect => "expected one of the defects {Defect.all.map(each => each.label).join(", ")}"
    :unknown_action => "expected raised or cleared after the defect"
  }
}

fn is_line_end(char: Char) -> Bool {
  char is '\n' | '\u{b}' | '\u{c}' | '\r' | '\u{85}' | '\u{2028}' | '\u{2029}'
}

// Time stands still during a leap second. std/time alone reads the `text` 23:59:60.9 as the
// `moment` 00:00:00.9, which is after lines that were written later.
fn without_leap_second(text: Str, moment: Moment) -> Moment {
  colon = text.find_or_end(':')
  is_leap_second = text.slice(colon + 4, colon + 6) == "60"  // the SS of HH:MM:SS
  if is_leap_second { moment.round_down(1s) } else { moment }
}

fn parse_time(text: Str) -> Moment? { without_leap_second(text, try time.parse(text)) }

// A time on the command line. Unlike a plain Moment, it counts a leap second as a line's time does.
pub data GivenTime { moment: Moment }

pub GivenTime is Shown {
  fn text(self) -> Text { "{@moment}" }
}

pub GivenTime is FromText {
  misfit = "has to be a time, such as 2027-06-04T08:00:00Z"

  fn read(text: Str) -> GivenTime? {
    GivenTime { moment: without_leap_second(text, try time.parse_moment(text)) }
  }
}

// Whether a line could have this as its point. The name goes into mail subjects and onto the
// terminal.
pub fn is_point_name(name: Str) -> Bool {
  not name.is_empty() and not name.chars.any(char => char == ' ' or char.is_unsafe_to_print())
}

// Returns none for a blank line or a comment.
pub fn parse_line(line: [u8]) -> Entry? fails Problem {
  content = line.trim()
  if content.is_empty() { return none }

  if content.starts_with("#") {
    // If the log ends its lines some other way, this comment holds the lines after it too.
    if content.utf8_lossy().chars.any(is_line_end) { fail Problem.bad_line_end }
    return none
  }

  text = content.utf8() else fail Problem.not_utf8
  [time_text, point, label, action_name] = text.words().list() else fail Problem.field_count
  moment = parse_time(time_text) else fail Problem.bad_time
  if not is_point_name(point) { fail Problem.bad_point }

  defect = Defect.all.first_where(each => each.label == label) else fail Problem.unknown_defect
  action = Action.from_name(action_name) else fail Problem.unknown_action
  Entry { point, change: Change { time: moment, defect, action } }
}
