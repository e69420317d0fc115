import cfm { Action, Defect, NoticeKind, Priority }

// Few points and seconds, so that lines often share them.
type Point = a | b
type Second = Int where 0 <= it <= 24
type Seconds = Int where 1 <= it <= 5
data Line { second: Second, point: Point, defect: Defect, action: Action }

fn entry(line: Line) -> Entry {
  time = Moment.from_seconds(line.second)
  Entry {
    point: line.point.name,
    change: Change { time, defect: line.defect, action: line.action },
  }
}

// A slow model of one point, written from the spec's words. It has no timers, and counts the
// seconds as they pass.
data Model {
  seconds_raised: Map<Defect, Int> = Map(),
  seconds_clear: Int = 0,
  alarmed: List<Defect> = [],
}

fn Model.pass_second(edit self, alarm: Int, reset: Int, lowest: Int) -> NoticeKind? {
  for defect in @seconds_raised.keys() { @seconds_raised.increment(defect) }
  @seconds_clear = if @seconds_raised.is_empty() { @seconds_clear + 1 } else { 0 }

  lasting = Defect.all.filter(defect => (@seconds_raised.get(defect) else 0) >= alarm)
  if lasting.max_by(defect => defect.priority) is some(worst)
      and worst.priority >= lowest
      and @alarmed.all(earlier => worst.priority > earlier.priority) {
    @alarmed.push(worst)
    return :alarm(worst)
  }

  if @seconds_clear < reset or @alarmed.is_empty() { return none }
  @alarmed.clear()
  :reset
}

fn Model.read(edit self, line: Line) {
  if line.action is :cleared {
    _ = @seconds_raised.swap_remove(line.defect)
  } else if not @seconds_raised.has(line.defect) {
    @seconds_raised[line.defect] = 0
    @seconds_clear = 0
  }
}

test "matches a model that counts the seconds" (
  lines: List<Line>,
  alarm: Seconds,
  reset: Seconds,
  lowest: Priority,
  last_second: Second,
) {
  var models = [Model {}, Model {}], expected = List<Notice>()
  for second in 0..=last_second + 10 {
    for point in Point.all {
      edit model = models[Int(point)]
      if model.pass_second(alarm, reset, lowest) is some(kind) {
        since = Moment.from_seconds(second - if kind is :reset { reset } else { alarm })
        expected.push(Notice { point: point.name, kind, time: Moment.from_seconds(second), since })
      }

      for line in lines {
        if line.second == second and line.point == point { model.read(line) }
      }
    }
  }

  rules = Rules { alarm_time: alarm * 1s, reset_time: reset * 1s, lowest_priority: lowest }
  expect replay(lines.map(entry), rules, Moment.from_seconds(last_second + 10)) == expected
}

test "one point's defects don't affect another's" {
  lines = [
    Line { second: 0, point: :b, defect: :cross_connection, action: :raised },
    Line { second: 0, point: :a, defect: :lost_checks, action: :raised },
    Line { second: 5, point: :a, defect: :lost_checks, action: :cleared },
  ]
  rules = Rules { alarm_time: 3s, reset_time: 10s, lowest_priority: 1 }
  notices = replay(lines.map(entry), rules, Moment.from_seconds(60))
  expect notices.map(notice => "{notice.time.seconds()} {notice.point}") == ["3 a", "3 b", "15 a"]
}

test "an alarm stays ahead of a reset that has the same time" {
  lines = [
    Line { second: 1, point: :a, defect: :lost_checks, action: :raised },
    Line { second: 1, point: :a, defect: :lost_checks, action: :cleared },
  ]
  rules = Rules { alarm_time: 0s, reset_time: 0s, lowest_priority: 1 }
  notices = replay(lines.map(entry), rules, Moment.from_seconds(1))
  expect notices.map(notice => notice.kind) == [:alarm(:lost_checks), :reset]
}
