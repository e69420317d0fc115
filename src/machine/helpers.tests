// Short ways for this folder's tests to write changes and notices.
import cfm { Change, Defect, Notice }

pub fn raise(second: u16, defect: Defect = :lost_checks) -> Change {
  Change { time: Moment.from_seconds(second), defect, action: :raised }
}

pub fn clear(second: u16, defect: Defect = :lost_checks) -> Change {
  Change { ..raise(second, defect), action: :cleared }
}

// Describes each notice by its second and its kind, as in "3 lost-checks, 15 reset".
pub fn outcome(notices: [Notice]) -> Text {
  notices
    .map(notice => match notice.kind {
      :alarm(defect) => "{notice.time.seconds()} {defect.label}"
      :reset => "{notice.time.seconds()} reset"
    })
    .join(", ")
}
