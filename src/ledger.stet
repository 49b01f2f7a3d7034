// One campaign's spending reports. Each gives the total that had been spent as of some moment.
import ./money { Amount }

// `arrival` puts reports in the order that they came. `replaced` is the total before a revision.
pub data Report { as_of: Moment, total: Amount, arrival: Size, replaced: Amount? = none }

pub type Ledger { pub readonly reports: Map<Moment, Report> = Map() }
  claim every as_of, report in @reports { report.as_of == as_of }

pub fn Ledger.new() -> Ledger { Ledger {} }

pub fn Ledger.record(edit self, as_of: Moment, total: Amount, arrival: Size) {
  // **A revision replaces the earlier figure,** and no other report is touched.
  claim @reports.get(as_of) is some(report) and report.total == total and report.arrival == arrival
  claim every other: Moment {
    other == as_of or @reports.get(other) == (old @reports).get(other)
  }

  replaced: Amount? = match @reports.get(as_of) {
    some(earlier) if earlier.total != total => earlier.total
    some(repeated) => repeated.replaced
    none => none
  }

  @reports[as_of] = Report { as_of, total, arrival, replaced }
}

// The reports, from the oldest to the newest.
pub fn Ledger.history(self) -> List<Report> { @reports.values().sorted_by(report => report.as_of) }

// What a campaign is known to have spent in a period, as of its newest report.
pub data Standing { as_of: Moment, total: Amount }

// Looks at the reports from after `start` up to `end`. One as of `start` closes the period before.
//
// If an older report has since been revised to more than the newest one says, the newest is out of
// date, so the higher figure counts.
pub fn standing(reports: [Report], start: Moment, end: Moment) -> Standing? {
  claim (result is not none) == reports.any(report => start < report.as_of <= end)

  // A late report never hides a newer one.
  claim if result is some(known) {
    reports.all(report => report.as_of <= known.as_of or report.as_of > end)
      and reports.any(report => report.as_of == known.as_of and report.total <= known.total)
  }

  // The total is one report's current figure: the newest one's, or else a revised one's.
  claim if result is some(known) {
    reports.any(
      report => start < report.as_of <= end
        and report.total == known.total
        and (report.as_of == known.as_of or report.replaced is not none)
    )
  }

  within = reports.filter(report => start < report.as_of <= end)
  newest = try within.max_by(report => report.as_of)
  revisions =
    within.filter(report => report.replaced is not none and report.arrival > newest.arrival)
  highest = revisions.max_by(report => report.total) else newest
  Standing { as_of: newest.as_of, total: max(newest.total, highest.total) }
}
