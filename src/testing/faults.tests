// Generated faults for the command's tests, and the order that their mails have to keep.
import cfm { Change, Defect, Entry }

// A fault at one of two points. It's short enough, and near enough to others, to meet every timer.
pub data Fault { is_east: Bool, defect: Defect, start: Seconds, length: Seconds }
pub type Seconds = Int where 0 <= it <= 40

pub type Faults = List<Fault> where 1 <= it.size <= 6

pub fn entries_for(fault: Fault, origin: Moment) -> List<Entry> {
  point = if fault.is_east { "east" } else { "west" }
  raised = Change { time: origin + fault.start * 1s, defect: fault.defect, action: :raised }
  cleared = Change { ..raised, time: raised.time + fault.length * 1s, action: :cleared }
  [Entry { point, change: raised }, Entry { point, change: cleared }]
}

pub fn log_for(faults: [Fault], origin: Moment = Moment.epoch()) -> Text {
  faults
    .flat_map(fault => entries_for(fault, origin))
    .map(entry => {
      change = entry.change
      "{change.time} {entry.point} {change.defect.label} {change.action.name}\n"
    })
    .join("")
}

// Whether the list heard of an alarm before each reset, and since the point's previous reset.
pub fn has_alarm_before_each_reset(subjects: [Text]) -> Bool {
  var in_alarm = Set<Text>()
  for subject in subjects {
    [kind, point, ..] = subject.words().list() else return false
    if kind == "ALARM" {
      in_alarm.add(point)
    } else if not in_alarm.swap_remove(point) {
      return false
    }
  }

  true
}

// Each run is given the whole log, and ends that many seconds into it. Its relay may be down.
pub data Attempt { end: Seconds, is_relay_down: Bool }
pub type Attempts = List<Attempt> where it.size <= 4
