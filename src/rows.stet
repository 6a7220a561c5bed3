// The current in each row of a file. Unlike a trace's samples, the rows needn't be evenly spaced.
import ./marks { Run }
import ./steps { Steps }
import ./trace { Span, Trace }

// Times are in seconds from the first row, and never go back. The currents are in the sensor's own
// unit, and those in `marked` were carried from others.
pub data Rows { times: List<F64>, currents: List<F64>, marked: List<Run> = [] }

// Returns the index of the first row in a span, and of the first one after it.
pub fn Rows.range_in(self, span: Span) -> (Int, Int) {
  (
    @times.partition_point(time => time < span.start),
    @times.partition_point(time => time < span.end),
  )
}

pub fn Rows.currents_in(self, span: Span) -> [F64] {
  (first, end) = @range_in(span)
  @currents[first..end]
}

// As much of each run of marks as is in a span.
pub fn Rows.runs_in(self, span: Span) -> List<Run> {
  (first, end) = @range_in(span)
  @marked
    .map(run => Run { first: max(run.first, first), end: min(run.end, end) })
    .filter(run => run.size() > 0)
}

// From the time of a run's first mark to that of its last.
pub fn Rows.span_of(self, run: Run) -> Span {
  Span { start: @times[run.first], end: @times[run.end - 1] }
}

// Returns the rows with the currents in `spans` taken from a trace. They're kept to the logger's
// steps, since a pile is found by counting the rows at each.
pub fn Rows.mended(self, spans: [Span], readings: Trace, steps: Steps) -> Rows {
  var currents = copy @currents
  for span in spans {
    (first, end) = @range_in(span)
    for row in first..end { currents[row] = steps.nearest(readings.at(@times[row])) }
  }

  Rows { times: @times, currents, marked: @marked }
}
