import cfm { Action }

// With so few points, times and defects, the logs often share lines.
data Line { is_east: Bool, is_late: Bool, is_serious: Bool, action: Action }
type Lines = List<Line> where it.size <= 8
type FewLogs = List<Lines> where it.size <= 5

fn Line.entry(self) -> Entry {
  time = Moment.from_seconds(if @is_late { 1 } else { 0 })
  defect = if @is_serious { cfm.Defect.lost_checks } else { :mac_status }
  Entry {
    point: if @is_east { "east" } else { "west" },
    change: Change { time, defect, action: @action },
  }
}

fn joined(given: [Lines]) -> List<Entry> {
  var logs = Logs()
  for log in given {
    logs.start_log()
    for line in log { logs.add(line.entry()) }
  }

  logs.without_copies()
}

// Tries every way of deleting lines from `whole`.
fn can_be_cut_to(whole: [Line], part: [Line]) -> Bool {
  if whole.size <= part.size { return whole == part }
  for at in 0..whole.size {
    if whole[at] == part.first() and can_be_cut_to(whole[at + 1..], part[1..]) { return true }
  }

  part.is_empty()
}

// The rule in README.md's words, for one line of the log at `number`.
fn is_copied(logs: [Lines], number: Size, line: Line) -> Bool {
  tied = logs.map(log => {
    log.filter(other => other.is_east == line.is_east and other.is_late == line.is_late)
  })

  for other, lines in tied {
    is_identical = lines == tied[number]
    if is_identical and other < number { return true }
    if not is_identical and can_be_cut_to(lines, tied[number]) { return true }
  }

  false
}

fn plainly_joined(logs: [Lines]) -> List<Entry> {
  var entries = List<Entry>()
  for number, log in logs {
    for line in log {
      if not is_copied(logs, number, line) { entries.push(line.entry()) }
    }
  }

  entries
}

test "just the copies are left out, and the other lines keep their order" (logs: FewLogs) {
  expect joined(logs) == plainly_joined(logs)
}

const raised = Line { is_east: true, is_late: false, is_serious: true, action: :raised }
const cleared = Line { ..raised, action: :cleared }

test "any three logs of up to three lines of one time are joined by the rule" {
  var logs: List<Lines> = [[]]
  for at in 0..7 { logs.append([logs[at] + [raised], logs[at] + [cleared]]) }
  for first in logs {
    for second in logs {
      for third in logs {
        expect joined([first, second, third]) == plainly_joined([first, second, third])
      }
    }
  }
}

test "of identical lines, the first log's count" {
  expect joined([[raised], [cleared], [raised]]) == [raised.entry(), cleared.entry()]
}

test "the same lines in another order aren't a copy" {
  expect joined([[raised, cleared], [cleared, raised]]).size == 4
}

test "lines that only two other logs have between them aren't a copy" {
  minor = Line { ..raised, is_serious: false }
  expect joined([[raised, minor], [cleared, minor], [raised, cleared]]).size == 6
}
