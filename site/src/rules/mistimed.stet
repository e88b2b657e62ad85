// Decides which of a pair's wrong minutes are put down to timing.
import ./clock { Time }
import ./episodes { Side, is_wrong }
import ./findings { Finding, extent }
import ./minutes { Minute }

// At each end of a pair, timing explains the `reach` wrong minutes that are nearest to the partner.
// A mistake in the midst of both isn't a matter of timing.
fn mistimed_in(finding: Finding, side: Side, minutes: [Minute], reach: Size) -> List<Time> {
  claim if not result.is_empty() {
    not finding.group.predicted.is_empty() and not finding.group.observed.is_empty()
  }

  partner = extent(finding.group.spans(side.opposite())) else return []
  wrong =
    minutes.filter(it => is_wrong(it, side) and finding.group.has(side, it.at)).map(it => it.at)
  before = wrong.filter(at => at < partner.from)
  after = wrong.filter(at => at >= partner.to)
  before[max(0, before.size - reach)..].list() + after[..min(reach, after.size)].list()
}

pub fn find_mistimed(findings: [Finding], minutes: [Minute], reach: Size) -> List<Time> {
  claim if not result.is_empty() {
    findings.any(it => not it.group.predicted.is_empty() and not it.group.observed.is_empty())
  }

  findings.flat_map(
    it => mistimed_in(it, :predicted, minutes, reach) + mistimed_in(it, :observed, minutes, reach)
  )
}
