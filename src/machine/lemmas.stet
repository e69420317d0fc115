// Facts about the due notices, for the state machine's proofs.
part of generator

// Skipping priorities that have no alarm changes nothing.
proof fn skips_quiet_priorities(
  low: Int,
  high: Int,
  point: Str,
  changes: [Change],
  rules: Rules,
  end: Moment,
) {
  require 0 <= low <= high <= 5
  require every defect: Defect {
    if low < defect.priority <= high { alarm_for(point, changes, defect, rules, end) is none }
  }

  claim alarms_above(low, point, changes, rules, end)
    == alarms_above(high, point, changes, rules, end)
  decreases high - low

  if low < high {
    skips_quiet_priorities(low + 1, high, point, changes, rules, end)
  }
}
