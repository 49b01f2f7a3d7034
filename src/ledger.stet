// One campaign's spending reports. Each gives the total that had been spent as of some moment.
import ./money { Amount }
import ./period { Period }

pub data Report {
  as_of: Moment,
  total: Amount,
  // This puts reports in the order that they last came.
  arrival: Size,
  // The total before a revision.
  replaced: Amount? = none,
  // The arrival of the last revision that raised the total.
  raised: Size? = none,
}

pub fn Report.is_raised_since(self, other: Report) -> Bool {
  @raised is some(arrival) and arrival > other.arrival
}

pub type Ledger { pub readonly reports: Map<Moment, Report> = Map() }
  claim every as_of, report in @reports { report.as_of == as_of }

pub fn Ledger.new() -> Ledger { Ledger {} }

pub fn Ledger.record(edit self, as_of: Moment, total: Amount, arrival: Size) {
  // **A revision replaces the earlier figure,** and no other report is touched.
  claim @reports.get(as_of) is some(report) and report.total == total and report.arrival == arrival
  claim every other: Moment {
    other == as_of or @reports.get(other) == (old @reports).get(other)
  }

  // It's marked as revised exactly if some earlier figure for that time was different.
  claim (@reports[as_of].replaced is not none)
    == ((old @reports).get(as_of) is some(was) and (was.total != total or was.replaced is not none))

  // Only a higher figure is a raise. A lower or a repeated one isn't, and doesn't hide one.
  claim @reports[as_of].raised == match (old @reports).get(as_of) {
    some(was) => if total > was.total { some(arrival) } else { was.raised }
    none => none
  }

  replaced: Amount? = match @reports.get(as_of) {
    some(earlier) if earlier.total != total => earlier.total
    some(repeated) => repeated.replaced
    none => none
  }

  is_raise = @reports.get(as_of) is some(earlier) and earlier.total < total
  raised = if is_raise { some(arrival) } else { @reports.get(as_of)?.raised }
  @reports[as_of] = Report { as_of, total, arrival, replaced, raised }
}

// The reports, from the oldest to the newest.
pub fn Ledger.history(self) -> List<Report> {
  // It has the current figure for each time, once, and no figure that was replaced.
  claim every _, report in @reports { result.has(report) }
  claim every report in result { @reports.get(report.as_of) == report }
  claim every later in 0..result.size {
    every earlier in 0..later { result[earlier].as_of < result[later].as_of }
  }

  @reports.values().sorted_by(report => report.as_of)
}

// What a campaign is known to have spent in a period, as of its newest report.
pub data Standing { as_of: Moment, total: Amount }

// If an older report has since been raised to more than the newest one says, the newest is out of
// date, so the higher figure counts.
pub fn standing(reports: [Report], period: Period) -> Standing? {
  spec start = period.start
  spec end = period.end

  claim (result is not none) == reports.any(report => start < report.as_of <= end)

  // A late report never hides a newer one.
  claim if result is some(known) {
    reports.all(report => report.as_of <= known.as_of or report.as_of > end)
      and reports.any(report => report.as_of == known.as_of and report.total <= known.total)
  }

  // The total is one report's current figure: the newest one's, or else a raised one's.
  claim if result is some(known) {
    reports.any(
      report => start < report.as_of <= end
        and report.total == known.total
        and (report.as_of == known.as_of or report.raised is not none)
    )
  }

  // Which of those it is depends on when they arrived.
  claim is_standing(result, reports, start, end)

  within = reports.filter(report => period.has(report.as_of))
  newest = try within.max_by(report => report.as_of)
  revisions = within.filter(report => report.is_raised_since(newest))
  highest = revisions.max_by(report => report.total) else newest
  Standing { as_of: newest.as_of, total: max(newest.total, highest.total) }
}

// Whether the totals on each side of a report agree with each other, and its own doesn't lie
// between them. `reports` go from the oldest to the newest. Those from before or after the budget
// are compared only with each other, and only the budget's own start is known to be 0.00.
pub fn is_out_of_line(reports: [Report], position: Size, budget: Period) -> Bool {
  report = reports[position]
  place = budget.place_of(report.as_of)
  after = reports.get(position + 1) else return false
  if budget.place_of(after.as_of) != place { return false }

  before: Amount = match reports.get(position - 1) {
    some(earlier) if budget.place_of(earlier.as_of) == place => earlier.total
    _ if place is :current => 0
    else => return false
  }

  before <= after.total and not (before <= report.total <= after.total)
}

// These are the only reports of a budget that its warnings go by.
fn is_current_and_in_line(reports: [Report], position: Size, budget: Period) -> Bool {
  budget.has(reports[position].as_of) and not is_out_of_line(reports, position, budget)
}

// Leaves out those of the budget's reports that are out of line, and keeps any from other times.
pub fn without_out_of_line(reports: [Report], budget: Period) -> List<Report> {
  var kept = List<Report>()
  for position, report in reports {
    if is_current_and_in_line(reports, position, budget) or not budget.has(report.as_of) {
      kept.push(report)
    }
  }

  kept
}

// How far `total` is below the highest of the budget's reports that isn't out of line.
pub fn fall_to(total: Amount, reports: [Report], budget: Period) -> Amount {
  claim every i in 0..reports.size {
    if is_current_and_in_line(reports, i, budget) { reports[i].total <= total + result }
  }

  claim result == 0 or any i in 0..reports.size {
    is_current_and_in_line(reports, i, budget) and reports[i].total == total + result
  }

  var highest = total
  for position, report in reports {
    if report.total > highest and is_current_and_in_line(reports, position, budget) {
      highest = report.total
    }
  }

  highest - total
}

// A standing is as of the period's newest report, and has the highest figure that still counts.
pub spec fn is_standing(found: Standing?, reports: [Report], start: Moment, end: Moment) -> Bool {
  known = found else return every report in reports { not (start < report.as_of <= end) }
  any newest in reports {
    is_newest(newest, reports, start, end)
      and known.as_of == newest.as_of
      and reports.all(
        report => not still_counts(report, newest, start) or report.total <= known.total
      )
      and reports.any(report => still_counts(report, newest, start) and report.total == known.total)
  }
}

pub spec fn is_newest(report: Report, reports: [Report], start: Moment, end: Moment) -> Bool {
  start < report.as_of <= end and every other in reports { not (report.as_of < other.as_of <= end) }
}

// An older report counts exactly if a revision has raised it since the newest one last arrived.
spec fn still_counts(report: Report, newest: Report, start: Moment) -> Bool {
  report == newest
    or (start < report.as_of <= newest.as_of
      and report.raised is some(arrival)
      and arrival > newest.arrival)
}
