// Replays the entries of many maintenance points, each through a state machine of its own.
//
// There are two ways in: `replay` for a run without a state file, and `resume` for one with it.
// They run the same machine, but `replay` has each point's whole log. So it can promise more, such
// as that no notice is late, and it doesn't spend time on states and bookmarks that nobody would
// save.
//
//     replay -> replay_point -> generator.replay -> Generator.run_through
//     resume -> resume_point -> generator.resume -> Generator.run_through
//
// The claims on `replay` and `resume` are all that the rest of the program is promised. They apply
// spec.stet's promises to each point, and add how the points' notices are merged.
pub module

part ordering

import cfm { Bookmark, Change, Entry, Notice, PointState, Priority, Timer }
import ./generator { Rules }
import ./bookmarks

pub data Settings {
  alarm_time: Timer,
  reset_time: Timer,
  lowest_priority: Priority,
  muted: Set<Text> = Set(),
}

fn Settings.rules_for(self, point: Str) -> Rules {
  Rules {
    alarm_time: @alarm_time,
    reset_time: @reset_time,
    lowest_priority: @lowest_priority,
    is_muted: @muted.has(point),
  }
}

// Returns every alarm and reset up to and including the time `end`, by time and then by point.
// The entries may be in any order. Those that have the same time are replayed in the order given.
pub fn replay(entries: [Entry], settings: Settings, end: Moment) -> List<Notice> {
  // Each point is judged by its own lines alone, and its notices keep their order among the others.
  claim every point: Text {
    lines = lines_of(point, entries, end)
    is_replay_of(point, notices_of(point, result), lines, rules_of(point, settings), end)
  }

  // Nothing was sent for a muted point, so it has no reset either.
  claim every notice in result { not settings.muted.has(notice.point) }

  claim result.sorted((a, b) => is_mailed_before(a, b))
  claim every notice in result { notice.time <= end }

  by_point = changes_by_point(entries, end)
  var notices = List<Notice>()
  for point, changes in by_point {
    invariant every notice in notices { by_point.has(notice.point) and not _rest.has(notice.point) }
    invariant is_in_time_order_by_point(notices)
    invariant every notice in notices { notice.time <= end }
    invariant every notice in notices { not settings.muted.has(notice.point) }
    invariant every other, lines in by_point {
      _rest.has(other)
        or is_replay_of(other, notices_of(other, notices), lines, rules_of(other, settings), end)
    }

    own = replay_point(point, changes, settings.rules_for(point), end)
    proof adding_a_point(point, own, notices)
    notices.append(own)
  }

  prove every point: Text {
    if not by_point.has(point) {
      notices_of(point, notices) == []
        and is_replay_of(point, [], [], rules_of(point, settings), end)
    }
  }

  sort_for_mailing(edit notices)
  notices
}

fn replay_point(point: Str, changes: [Change], rules: Rules, end: Moment) -> List<Notice> {
  proved require every change in changes { change.time <= end }

  claim is_replay_of(point, result, changes, rules, end)

  in_order = changes.sorted_by(change => change.time)
  generator.replay(point, in_order, rules, end)
}

pub data Resumed { notices: List<Notice>, passed_over: Int }

// Like `replay`, but goes on from the states that earlier runs left, and brings them up to date. It
// passes over the lines that aren't new.
pub fn resume(
  edit states: Map<Text, PointState>,
  entries: [Entry],
  settings: Settings,
  end: Moment,
) -> Resumed {
  // Each point goes on from its own state, and its notices keep their order among the others.
  claim every point: Text {
    lines = lines_of(point, entries, end)
    own = notices_of(point, result.notices)
    match starting_state((old states).get(point), lines) {
      some(before) => states.get(point) is some(after)
        and is_resumed(point, own, before, after, lines, rules_of(point, settings), end)
      none => not states.has(point) and own == []
    }
  }

  claim every notice in result.notices {
    not settings.muted.has(notice.point) or notice.kind is :reset
  }

  claim result.notices.sorted((a, b) => is_mailed_before(a, b))
  claim every notice in result.notices { notice.time <= end }

  by_point = changes_by_point(entries, end)
  add_new_points(edit states, by_point)
  spec started = states

  // A point's timers run on even if it has no lines.
  var notices = List<Notice>(), passed_over = 0
  for point, edit state in states {
    invariant every notice in notices { started.has(notice.point) and not _rest.has(notice.point) }
    invariant is_in_time_order_by_point(notices)
    invariant every notice in notices { notice.time <= end }
    invariant every notice in notices {
      not settings.muted.has(notice.point) or notice.kind is :reset
    }

    invariant every other: Text { states.has(other) == started.has(other) }
    invariant every other, before in started {
      lines = by_point.get(other) else []
      states.get(other) is some(after)
        and if _rest.has(other) {
          identical(after, before)
        } else {
          own = notices_of(other, notices)
          is_resumed(other, own, before, after, lines, rules_of(other, settings), end)
        }
    }

    rules = settings.rules_for(point)
    run = resume_point(point, edit state, by_point.get(point) else [], rules, end)
    passed_over += run.passed_over
    proof adding_a_point(point, run.notices, notices)
    notices.append(run.notices)
  }

  sort_for_mailing(edit notices)
  Resumed { notices, passed_over }
}

fn resume_point(
  point: Str,
  edit state: PointState,
  changes: [Change],
  rules: Rules,
  end: Moment,
) -> Resumed {
  proved require every change in changes { change.time <= end }

  claim is_resumed(point, result.notices, old state, state, changes, rules, end)

  in_order = changes.sorted_by(change => change.time)
  new = bookmarks.new_changes(state.bookmark, in_order)
  notices = generator.resume(point, edit state, new, rules, end)
  Resumed { notices, passed_over: changes.size - new.size }
}

// A point that has no state yet starts clear, at its first line.
fn add_new_points(edit states: Map<Text, PointState>, by_point: Map<Text, List<Change>>) {
  claim every point: Text {
    identical(
      states.get(point),
      starting_state((old states).get(point), by_point.get(point) else []),
    )
  }

  for point, changes in by_point {
    if not states.has(point) and changes.map(change => change.time).min() is some(time) {
      states[point] = PointState { bookmark: Bookmark { time } }
    }
  }
}

// Returns each point's changes up to `end`, in the order given.
fn changes_by_point(entries: [Entry], end: Moment) -> Map<Text, List<Change>> {
  claim every point: Text { (result.get(point) else []) == lines_of(point, entries, end) }
  claim every _, changes in result { changes.all(change => change.time <= end) }

  var by_point = Map<Text, List<Change>>()
  for at, entry in entries {
    invariant every point: Text {
      (by_point.get(point) else []) == lines_of(point, entries[..at], end)
    }

    invariant every _, changes in by_point { changes.all(change => change.time <= end) }

    if entry.change.time <= end { by_point.get_or_insert(entry.point, []).push(entry.change) }
  }

  by_point
}

fn sort_for_mailing(edit notices: List<Notice>) {
  proved require is_in_time_order_by_point(notices)

  claim notices.sorted((a, b) => is_mailed_before(a, b))
  claim every point: Text { notices_of(point, notices) == notices_of(point, old notices) }
  claim every notice in notices { (old notices).has(notice) }

  // The sort is stable, so an alarm stays ahead of a reset that has the same time.
  notices.sort_by(notice => (notice.time, notice.point[..]))
  proof sort_keeps_each_point(notices, old notices)
}

// Whether the notices keep the rules for these lines, taken in order of time and then as given.
spec fn is_replay_of(
  point: Str,
  notices: [Notice],
  lines: [Change],
  rules: Rules,
  end: Moment,
) -> Bool {
  any changes: List<Change> {
    generator.is_in_order_up_to(changes, end)
      and keeps_ties(changes, lines, (a, b) => a.time < b.time)
      and generator.keeps_the_rules(notices, point, changes, rules, end)
  }
}

// Whether a point went on from `before` as it should, with those of the lines that are new.
spec fn is_resumed(
  point: Str,
  notices: [Notice],
  before: PointState,
  after: PointState,
  lines: [Change],
  rules: Rules,
  end: Moment,
) -> Bool {
  any changes: List<Change> {
    new = bookmarks.not_passed_over(before.bookmark, changes)
    generator.is_in_order_up_to(changes, end)
      and keeps_ties(changes, lines, (a, b) => a.time < b.time)
      and generator.goes_on(notices, point, before, after, new, rules, end)
  }
}

spec fn starting_state(saved: PointState?, lines: [Change]) -> PointState? {
  if saved is not none { return saved }
  time = lines.map(line => line.time).min() else return none
  PointState { bookmark: Bookmark { time } }
}

// All that a point's rules take from `muted` is whether its own name is there. This is written
// apart from `Settings.rules_for`, which it checks.
spec fn rules_of(point: Str, settings: Settings) -> Rules {
  Settings { alarm_time, reset_time, lowest_priority, muted } = settings
  Rules { alarm_time, reset_time, lowest_priority, is_muted: muted.has(point) }
}

// One point's changes up to `end`, in the order given.
spec fn lines_of(point: Str, entries: [Entry], end: Moment) -> [Change] {
  entries
    .filter(entry => entry.point == point and entry.change.time <= end)
    .map(entry => entry.change)
}

spec fn notices_of(point: Str, notices: [Notice]) -> [Notice] {
  notices.filter(notice => notice.point == point)
}

spec fn is_mailed_before(a: Notice, b: Notice) -> Bool {
  (a.time, a.point[..]) < (b.time, b.point[..])
}
