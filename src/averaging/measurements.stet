// What a reviewer submits: a paper, and the value that it reports.
import ./papers { Paper }

pub type Value = F64 where it.is_finite(), "must be finite"
pub data Measurement { paper: Paper, value: Value }

pub fn papers_of(measurements: [Measurement]) -> List<Paper> {
  claim result.size == measurements.size
  claim every at, paper in result { identical(paper, measurements[at].paper) }

  measurements.map(measurement => measurement.paper)
}
