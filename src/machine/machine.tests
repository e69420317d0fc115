import cfm { Action, Defect, NoticeKind, Priority }
import ./helpers { clear, outcome, raise }

// Few points and seconds, so that lines often share them.
type Point = a | b
type Second = Int where 0 <= it <= 24
type LastSecond = Int where 0 <= it <= 34
type Seconds = Int where 0 <= it <= 5
data Line { second: Second, point: Point, defect: Defect, action: Action }

fn entry(line: Line) -> Entry {
  time = Moment.from_seconds(line.second)
  Entry {
    point: line.point.name,
    change: Change { time, defect: line.defect, action: line.action },
  }
}

// A slow model of one point, written from the spec's words. It has no timers, and counts the
// seconds as they pass.
data Model {
  seconds_raised: Map<Defect, Int> = Map(),
  seconds_clear: Int = 0,
  alarmed: List<Defect> = [],
  taken: List<Line> = [],
}

fn Model.pass_second(edit self) {
  for defect in @seconds_raised.keys() { @seconds_raised.increment(defect) }
  @seconds_clear = if @seconds_raised.is_empty() { @seconds_clear + 1 } else { 0 }
}

fn Model.notify(edit self, alarm: Int, reset: Int, lowest: Int, is_muted: Bool) -> NoticeKind? {
  lasting = @seconds_raised.keys().filter(defect => @seconds_raised[defect] >= alarm)
  if lasting.max_by(defect => defect.priority) is some(worst)
      and not is_muted
      and worst.priority >= lowest
      and @alarmed.all(earlier => worst.priority > earlier.priority) {
    @alarmed.push(worst)
    return :alarm(worst)
  }

  if not @seconds_raised.is_empty() or @seconds_clear < reset or @alarmed.is_empty() { return none }
  @alarmed.clear()
  :reset
}

// Sets the counts back, so that the next run can count from second 0 again.
fn Model.rewind(edit self, seconds: Int) {
  for defect in @seconds_raised.keys() { @seconds_raised[defect] -= seconds }
  @seconds_clear -= seconds
}

// Passes over the lines that are dated before the latest one taken. At that very time, each line
// that was taken cancels the first that's like it.
fn Model.new_lines(self, lines: [Line]) -> List<Line> {
  latest = @taken.map(line => line.second).max() else return copy lines
  var new = lines.filter(line => line.second >= latest)
  for line in @taken {
    if new.find(line) is some(at) { _ = new.remove(at) }
  }

  new
}

fn Model.read(edit self, line: Line) {
  @taken.push(line)
  if line.action is :cleared {
    _ = @seconds_raised.swap_remove(line.defect)
  } else if not @seconds_raised.has(line.defect) {
    @seconds_raised[line.defect] = 0
    @seconds_clear = 0
  }
}

fn run_models(
  edit models: [Model],
  lines: [Line],
  alarm: Int,
  reset: Int,
  lowest: Priority,
  last_second: Int,
  muted: [Point],
) -> List<Notice> {
  var expected = List<Notice>()
  for second in 0..=last_second {
    time = Moment.from_seconds(second)
    for point in Point.all {
      edit model = models[Int(point)]
      is_muted = muted.has(point)
      model.pass_second()
      var kinds = [model.notify(alarm, reset, lowest, is_muted)].filter_map(kind => kind)
      for line in lines {
        if line.second != second or line.point != point { continue }
        model.read(line)
        if model.notify(alarm, reset, lowest, is_muted) is some(kind) { kinds.push(kind) }
      }

      for kind in kinds {
        since = time - (if kind is :reset { reset } else { alarm }) * 1s
        expected.push(Notice { point: point.name, kind, time, since })
      }
    }
  }

  for edit model in models { model.rewind(last_second + 1) }
  expected
}

// A run's settings, apart from muting, in whole seconds.
data Limits { alarm: Seconds, reset: Seconds, lowest: Priority }

const usual = Limits { alarm: 3, reset: 5, lowest: 1 }

fn Limits.settings(self, muted: [Point] = []) -> Settings {
  Settings {
    alarm_time: @alarm * 1s,
    reset_time: @reset * 1s,
    lowest_priority: @lowest,
    muted: Set.of(muted.map(point => "{point.name}")),
  }
}

fn expect_same_as_model(
  lines: [Line],
  alarm: Seconds,
  reset: Seconds,
  lowest: Priority,
  last_second: Int,
  muted: [Point] = [],
) {
  var models = [Model {}, Model {}]
  expected = run_models(edit models, lines, alarm, reset, lowest, last_second, muted)
  settings = Limits { alarm, reset, lowest }.settings(muted)
  expect replay(lines.map(entry), settings, Moment.from_seconds(last_second)) == expected
}

test "matches a model that counts the seconds" (
  lines: List<Line>,
  alarm: Seconds,
  reset: Seconds,
  lowest: Priority,
  last_second: LastSecond,
) {
  expect_same_as_model(lines, alarm, reset, lowest, last_second)
  expect_same_as_model(lines, alarm, reset, lowest, last_second, muted: [:a])
}

// Drawn lines seldom clear the very defect that was raised, at the very time that a timer runs out.
test "matches the model on every log of four lines, two defects and steps of up to a second" {
  (alarm, reset) = (each(0..=2), each(0..=1))
  for choices in 0..8.pow(4) {
    var lines = List<Line>(), second = 0
    for at in 0..4 {
      choice = choices / 8.pow(at) % 8
      second += choice / 4
      defect = Defect.all[choice / 2 % 2]
      lines.push(Line { second, point: :a, defect, action: Action.all[choice % 2] })
    }

    expect_same_as_model(lines, alarm, reset, lowest: 1, last_second: second + 2)
  }
}

test "one point's defects don't affect another's" {
  lines = [
    Line { second: 0, point: :b, defect: :cross_connection, action: :raised },
    Line { second: 0, point: :a, defect: :lost_checks, action: :raised },
    Line { second: 5, point: :a, defect: :lost_checks, action: :cleared },
  ]
  settings = Settings { alarm_time: 3s, reset_time: 10s, lowest_priority: 1 }
  notices = replay(lines.map(entry), settings, Moment.from_seconds(60))
  expect notices.map(notice => "{notice.time.seconds()} {notice.point}") == ["3 a", "3 b", "15 a"]
}

test "an alarm stays ahead of a reset that has the same time" {
  lines = [
    Line { second: 1, point: :a, defect: :lost_checks, action: :raised },
    Line { second: 1, point: :a, defect: :lost_checks, action: :cleared },
  ]
  settings = Settings { alarm_time: 0s, reset_time: 0s, lowest_priority: 1 }
  notices = replay(lines.map(entry), settings, Moment.from_seconds(1))
  expect notices.map(notice => notice.kind) == [:alarm(:lost_checks), :reset]
}

// Runs that go on from one another.
data Runs { states: Map<Text, PointState> = Map() }

fn Runs.next(
  edit self,
  lines: [Line],
  end: LastSecond,
  limits: Limits = usual,
  muted: [Point] = [],
) -> Resumed {
  resume(edit @states, lines.map(entry), limits.settings(muted), Moment.from_seconds(end))
}

// A run whose lines are all at point a.
fn Runs.at_a(
  edit self,
  changes: [Change],
  end: LastSecond,
  limits: Limits = usual,
  muted: [Point] = [],
) -> Resumed {
  entries = changes.map(change => Entry { point: "a", change })
  resume(edit @states, entries, limits.settings(muted), Moment.from_seconds(end))
}

test "timers run on in a run that has no lines, and a line after the end is left for later" {
  var runs = Runs {}
  expect runs.at_a([raise(0), clear(10)], end: 2) == Resumed { notices: [], passed_over: 0 }
  expect outcome(runs.at_a([], end: 5).notices) == "3 lost-checks"
  expect runs.at_a([raise(0), clear(10)], end: 12) == Resumed { notices: [], passed_over: 1 }
  expect outcome(runs.at_a([], end: 30).notices) == "15 reset"
}

test "a line that's dated before a notice counts at its own time, and the notice stands" {
  var runs = Runs {}
  slow = Limits { alarm: 5, reset: 1, lowest: 1 }
  expect outcome(runs.at_a([raise(0)], 30, slow).notices) == "5 lost-checks"
  expect outcome(runs.at_a([clear(1)], 30, slow).notices) == "2 reset"
  expect outcome(runs.at_a([raise(1, :mac_status)], 30, slow).notices) == "6 mac-status"
}

test "each run applies its own settings to the timers that are running" {
  var runs = Runs {}
  lines = [raise(0), raise(20, :remote_defect)]
  expect outcome(runs.at_a(lines, 30, Limits { ..usual, lowest: 4 }).notices) == ""

  // These end before the latest line, and no timer runs past their end.
  expect outcome(runs.at_a([], 4, Limits { ..usual, alarm: 5 }).notices) == ""
  expect outcome(runs.at_a([], 4, Limits { ..usual, alarm: 4 }).notices) == "4 lost-checks"
}

test "an alarm from before the muting gets its reset, and the muted alarms get none" {
  var runs = Runs {}
  expect outcome(runs.at_a([raise(0)], 4).notices) == "3 lost-checks"
  expect outcome(runs.at_a([clear(5), raise(12), clear(20)], 22, muted: [:a]).notices) == "10 reset"
  expect outcome(runs.at_a([], 34).notices) == ""
}

test "a defect that outlasts the muting alarms, though a higher one was muted" {
  var runs = Runs {}
  expect outcome(runs.at_a([raise(0), raise(5, :mac_status), clear(9)], 20, muted: [:a]).notices)
    == ""
  expect outcome(runs.at_a([], 20).notices) == "8 mac-status"
}

// A run is given the lines up to the second `last`, and with `repeats` the earlier runs' lines too.
// It ends `later` seconds after that, or at the next line.
data Split { last: Second, later: Seconds, repeats: Bool }

test "however the lines are split among runs, each point gets the notices of one replay" (
  lines: List<Line>,
  splits: List<Split>,
  limits: Limits,
) {
  var runs = Runs {}, notices = List<Notice>(), taken_up_to = -1
  for split in splits.sorted_by(split => split.last) {
    given = lines.filter(line => line.second <= split.last)
    new = given.filter(line => line.second > taken_up_to)
    to_come = lines.filter(line => line.second > split.last).map(line => line.second)
    end = min(split.last + split.later, to_come.min() else 34)
    run = runs.next(if split.repeats { given } else { new }, end, limits)
    expect run.passed_over == if split.repeats { given.size - new.size } else { 0 }
    notices.extend(run.notices)
    taken_up_to = split.last
  }

  notices.extend(runs.next(lines, 34, limits).notices)
  whole = replay(lines.map(entry), limits.settings(), Moment.from_seconds(34))
  expect notices.sorted_by(notice => notice.point[..])
    == whole.sorted_by(notice => notice.point[..])
}

data Run { lines: List<Line>, end: LastSecond, limits: Limits, mutes_a: Bool }

fn Run.muted(self) -> List<Point> {
  if @mutes_a { [:a] } else { [] }
}

test "runs that go on from one another match the model" (given: List<Run>) {
  var runs = Runs {}, models = [Model {}, Model {}]
  for run in given {
    lines = run.lines.filter(line => line.second <= run.end)
    new = Point.all.flat_map(point => {
      models[Int(point)].new_lines(lines.filter(line => line.point == point))
    })

    Limits { alarm, reset, lowest } = run.limits
    notices = run_models(edit models, new, alarm, reset, lowest, run.end, run.muted())
    expect runs.next(run.lines, run.end, run.limits, run.muted())
      == Resumed { notices, passed_over: lines.size - new.size }
  }
}

test "whatever the runs are given, alarms escalate, a reset follows one, and a repeat is quiet" (
  given: List<Run>,
) {
  var runs = Runs {}, standing = Map<Text, Int>()
  for run in given {
    for notice in runs.next(run.lines, run.end, run.limits, run.muted()).notices {
      expect notice.time <= Moment.from_seconds(run.end)
      edit priority = standing.get_or_insert(notice.point, 0)
      if notice.kind is :alarm(defect) {
        expect defect.priority > priority
        priority = defect.priority
      } else {
        expect priority > 0
        priority = 0
      }
    }

    passed_over = run.lines.count(line => line.second <= run.end)
    expect runs.next(run.lines, run.end, run.limits, run.muted())
      == Resumed { notices: [], passed_over }
  }
}

test "a muted point never alarms, and the other's notices and state are as without muting" (
  given: List<Run>,
) {
  var muting = Runs {}, plain = Runs {}
  for run in given {
    notices = muting.next(run.lines, run.end, run.limits, run.muted()).notices
    unmuted = plain.next(run.lines, run.end, run.limits).notices
    expect not run.mutes_a or notices.all(notice => notice.point == "b" or notice.kind is :reset)
    expect notices.filter(notice => notice.point == "b")
      == unmuted.filter(notice => notice.point == "b")
    expect muting.states.get("b") == plain.states.get("b")
  }
}
