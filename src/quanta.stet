// The warning of unequal quanta.

import airtime { Ledger }

// A replay tells it of just the two kinds of event that matter. Handing it every event would take
// about 2% more instructions for each line of a log.
pub type QuantaWatch {
  // The line of the first request that found active stations with different quanta.
  line_number: Int? = none,

  // Whether a station has become active since the last request. Nothing else can make the active
  // stations' quanta unequal, so most requests needn't compare them.
  has_arrival: Bool = false,
}

pub fn QuantaWatch.new() -> QuantaWatch { QuantaWatch {} }

pub fn QuantaWatch.see_activity(edit self, is_active: Bool) {
  if is_active { @has_arrival = true }
}

pub fn QuantaWatch.see_request(edit self, ledger: Ledger, line_number: Int) {
  if @has_arrival and @line_number is none and ledger.has_unequal_quanta() {
    @line_number = line_number
  }

  @has_arrival = false
}

pub fn QuantaWatch.warning(self) -> Text? {
  "line {try @line_number}: warning: unequal_quanta: the active stations' quanta differ, which can "
    + "shut one out; use equal quanta, and weights for unequal shares"
}
