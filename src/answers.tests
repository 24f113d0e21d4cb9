// Reads the program's answers, for tests.
import ./grid { Place }
import ./review { Review, Topic }

// Returns the airlocks to build and the doors to remove, as the screen lists them.
pub fn advice_in(report: Review) -> List<(Topic, Place)> {
  report.findings
    .filter(finding => finding.topic is :needs_airlock(_, _) | :needs_removal)
    .map(finding => (finding.topic, finding.place))
}

// Returns a schedule's lines, without its heading.
pub fn rows_in(schedule: Str) -> List<Text> { schedule.lines()[1..].map(line => "{line}") }
