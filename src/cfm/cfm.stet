// The terms of connectivity fault management that the parser, the state machine and the mailer
// share.
pub module

pub const highest_priority = 5

// A higher number is more serious.
pub type Priority = Int where 1 <= it <= highest_priority

// The priority of a point's latest alarm, or 0 if there's been none since its last reset.
pub type Standing = Int where 0 <= it <= highest_priority

// An alarm time or a reset time.
pub type Timer = Duration where it >= 0s

// The defects and priorities of IEEE 802.1Q. `label` is the defect's name in logs and in mail.
pub table Defect   | priority: Priority | label: Str         | meaning: Str {
  remote_defect    | 1                  | "remote-defect"    | "the far end reports a defect"
  mac_status       | 2                  | "mac-status"       | "a port or an interface at the far end is down"
  lost_checks      | 3                  | "lost-checks"      | "continuity checks aren't arriving"
  errored_checks   | 4                  | "errored-checks"   | "invalid continuity checks are arriving"
  cross_connection | 5                  | "cross-connection" | "continuity checks are arriving from another service"
}

pub type Action = raised | cleared

// Something that happened at one maintenance point.
pub data Change { time: Moment, defect: Defect, action: Action }

// One line of a log.
pub data Entry { point: Text, change: Change }

// How far a point's lines have been taken: the latest one's time, and how many of each kind have
// that very time.
pub data Bookmark { time: Moment, taken: Map<(Defect, Action), Int> = Map() }

// What one point carries from a run to the next. It has the times that its timers started, and not
// when they run out, since each run has its own alarm time and reset time.
pub data PointState {
  bookmark: Bookmark,
  raised_since: Map<Defect, Moment> = Map(),
  last_cleared: Moment? = none,
  alarmed_priority: Standing = 0,
}
  where every _, since in raised_since { since <= bookmark.time },
    if last_cleared is some(since) { since <= bookmark.time }

pub type NoticeKind = alarm(Defect) | reset

// An alarm or a reset. `since` is when its timer started: when the defect was raised, or when the
// last defect cleared.
pub data Notice { point: Text, kind: NoticeKind, time: Moment, since: Moment }

pub fn Notice.summary(self) -> Text {
  match @kind {
    :alarm(defect) => "ALARM {@point}: {defect.label} (priority {defect.priority})"
    :reset => "RESET {@point}: all defects clear"
  }
}
