// What All shifts shows of each shift.
import ./archive { Archive }
import ./review { Review, review_all }
import ./summary { Summary, percent_right, summarize }
import ./totals { Totals }

pub data Score { id: Text, counts: Summary, right: Int?, parts: List<Totals> }

fn Score.of(id: Str, reviews: [Review]) -> Score {
  claim result.id == id and result.counts == summarize(reviews)
  claim result.right == percent_right(reviews.flat_map(it => it.classes))
  claim result.parts == reviews.map(it => Totals.of(it))

  Score {
    id,
    counts: summarize(reviews),
    right: percent_right(reviews.flat_map(it => it.classes)),
    parts: reviews.map(it => Totals.of(it)),
  }
}

pub fn score_all(archive: Archive) -> List<Score> {
  // Every shift is scored once, by the standards that the office has now.
  claim is_permutation(result.map(it => it.id), archive.shifts.keys())
  claim every score in result {
    archive.shifts.get(score.id) is some(shift)
      and score == Score.of(score.id, review_all(shift, archive.standards))
  }

  archive.newest_first().map(id => Score.of(id, review_all(archive.shifts[id], archive.standards)))
}
