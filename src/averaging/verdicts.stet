// Why a measurement is left out of the average.
import ./papers { Status }

pub type Reason =
  | status_not_accepted(status: Status)
  | assumption_not_accepted(assumption: Text)
  | no_uncertainty
  | no_data_set
