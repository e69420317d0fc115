// Reads the lines of a continuity-check log, such as:
//
//     2027-01-05T08:00:00Z oslo-bergen/12 lost-checks raised
pub module

import cfm { Action, Change, Defect, Entry }
import time

pub type Problem = not_utf8 | field_count | bad_time | bad_point | unknown_defect | unknown_action

pub fn Problem.message(self) -> Text {
  match self {
    :not_utf8 => "the line isn't UTF-8"
    :field_count => "expected four fields: a time, a point, a defect, and raised or cleared"
    :bad_time => "expected a time with its zone, such as 2027-01-05T08:00:00Z"
    :bad_point => "the point's name has a character that can't be printed"
    :unknown_defect => "expected one of the defects {Defect.all.map(each => each.label).join(", ")}"
    :unknown_action => "expected raised or cleared after the defect"
  }
}

// Returns none for a blank line or a comment.
pub fn parse_line(line: [u8]) -> Entry? fails Problem {
  content = line.trim()
  if content.is_empty() or content.starts_with("#") { return none }

  text = content.utf8() else fail Problem.not_utf8
  [time_text, point, label, action_name] = text.words().list() else fail Problem.field_count
  moment = time.parse(time_text) else fail Problem.bad_time

  // The name goes into mail subjects and onto the terminal.
  if point.chars.any(char => char.is_unsafe_to_print()) { fail Problem.bad_point }

  defect = Defect.all.first_where(each => each.label == label) else fail Problem.unknown_defect
  action = Action.from_name(action_name) else fail Problem.unknown_action
  Entry { point, change: Change { time: moment, defect, action } }
}
