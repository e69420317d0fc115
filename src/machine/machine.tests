import cfm { Action, Defect, NoticeKind, Priority }

// Few points and seconds, so that lines often share them.
type Point = a | b
type Second = Int where 0 <= it <= 24
type LastSecond = Int where 0 <= it <= 34
type Seconds = Int where 0 <= it <= 5
data Line { second: Second, point: Point, defect: Defect, action: Action }

fn entry(line: Line) -> Entry {
  time = Moment.from_seconds(line.second)
  Entry {
    point: line.point.name,
    change: Change { time, defect: line.defect, action: line.action },
  }
}

// A slow model of one point, written from the spec's words. It has no timers, and counts the
// seconds as they pass.
data Model {
  seconds_raised: Map<Defect, Int> = Map(),
  seconds_clear: Int = 0,
  alarmed: List<Defect> = [],
}

fn Model.pass_second(edit self) {
  for defect in @seconds_raised.keys() { @seconds_raised.increment(defect) }
  @seconds_clear = if @seconds_raised.is_empty() { @seconds_clear + 1 } else { 0 }
}

fn Model.notify(edit self, alarm: Int, reset: Int, lowest: Int) -> NoticeKind? {
  lasting = @seconds_raised.keys().filter(defect => @seconds_raised[defect] >= alarm)
  if lasting.max_by(defect => defect.priority) is some(worst)
      and worst.priority >= lowest
      and @alarmed.all(earlier => worst.priority > earlier.priority) {
    @alarmed.push(worst)
    return :alarm(worst)
  }

  if not @seconds_raised.is_empty() or @seconds_clear < reset or @alarmed.is_empty() { return none }
  @alarmed.clear()
  :reset
}

fn Model.read(edit self, line: Line) {
  if line.action is :cleared {
    _ = @seconds_raised.swap_remove(line.defect)
  } else if not @seconds_raised.has(line.defect) {
    @seconds_raised[line.defect] = 0
    @seconds_clear = 0
  }
}

fn expect_same_as_model(lines: [Line], alarm: Int, reset: Int, lowest: Priority, last_second: Int) {
  var models = [Model {}, Model {}], expected = List<Notice>()
  for second in 0..=last_second {
    time = Moment.from_seconds(second)
    for point in Point.all {
      edit model = models[Int(point)]
      model.pass_second()
      var kinds = [model.notify(alarm, reset, lowest)].filter_map(kind => kind)
      for line in lines {
        if line.second != second or line.point != point { continue }
        model.read(line)
        if model.notify(alarm, reset, lowest) is some(kind) { kinds.push(kind) }
      }

      for kind in kinds {
        since = time - (if kind is :reset { reset } else { alarm }) * 1s
        expected.push(Notice { point: point.name, kind, time, since })
      }
    }
  }

  rules = Rules { alarm_time: alarm * 1s, reset_time: reset * 1s, lowest_priority: lowest }
  expect replay(lines.map(entry), rules, Moment.from_seconds(last_second)) == expected
}

test "matches a model that counts the seconds" (
  lines: List<Line>,
  alarm: Seconds,
  reset: Seconds,
  lowest: Priority,
  last_second: LastSecond,
) {
  expect_same_as_model(lines, alarm, reset, lowest, last_second)
}

// Drawn lines seldom clear the very defect that was raised, at the very time that a timer runs out.
test "matches the model on every log of four lines, two defects and steps of up to a second" {
  (alarm, reset) = (each(0..=2), each(0..=1))
  for choices in 0..8.pow(4) {
    var lines = List<Line>(), second = 0
    for at in 0..4 {
      choice = choices / 8.pow(at) % 8
      second += choice / 4
      defect = Defect.all[choice / 2 % 2]
      lines.push(Line { second, point: :a, defect, action: Action.all[choice % 2] })
    }

    expect_same_as_model(lines, alarm, reset, lowest: 1, last_second: second + 2)
  }
}

test "one point's defects don't affect another's" {
  lines = [
    Line { second: 0, point: :b, defect: :cross_connection, action: :raised },
    Line { second: 0, point: :a, defect: :lost_checks, action: :raised },
    Line { second: 5, point: :a, defect: :lost_checks, action: :cleared },
  ]
  rules = Rules { alarm_time: 3s, reset_time: 10s, lowest_priority: 1 }
  notices = replay(lines.map(entry), rules, Moment.from_seconds(60))
  expect notices.map(notice => "{notice.time.seconds()} {notice.point}") == ["3 a", "3 b", "15 a"]
}

test "an alarm stays ahead of a reset that has the same time" {
  lines = [
    Line { second: 1, point: :a, defect: :lost_checks, action: :raised },
    Line { second: 1, point: :a, defect: :lost_checks, action: :cleared },
  ]
  rules = Rules { alarm_time: 0s, reset_time: 0s, lowest_priority: 1 }
  notices = replay(lines.map(entry), rules, Moment.from_seconds(1))
  expect notices.map(notice => notice.kind) == [:alarm(:lost_checks), :reset]
}
