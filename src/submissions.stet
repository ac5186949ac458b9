// The JSON that a reviewer submits.
import averaging { Measurement, Paper, Policy, Value }
import format
import json { Json }

pub data Submission { unit: Text, policy: Policy, measurements: List<Measurement> }

// In the file, a measurement's value stands among its paper's fields.
data File { unit: Text = "", policy: Policy, measurements: List<Listing> }
data Listing { value: Value, paper: format.Flat<Paper> }

File is Json

// An unknown field is refused, since a misspelled "replaces" would let a superseded result in.
pub fn parse(source: [u8]) -> Submission {
  file = json.decode_strict<File>(source)
  Submission {
    unit: file.unit,
    policy: file.policy,
    measurements: file.measurements.map(each => Measurement {
      paper: each.paper.value,
      value: each.value,
    }),
  }
}
