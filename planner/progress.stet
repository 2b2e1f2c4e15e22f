// How far some part of the work has got, over any number of tries.

import ./search { Ending }

pub type Progress =
  | open  // It hasn't been tried yet, or no try has had enough budget.
  | finished
  | overflowed  // All is searched, but what may be better has numbers that are too large.

pub fn Progress.after(ending: Ending) -> Progress {
  match ending {
    :finished => :finished
    :out_of_budget => :open
    :overflowed => :overflowed
  }
}

// How the work ends, if there are no more tries.
pub fn Progress.ending(self) -> Ending {
  match self {
    :open => :out_of_budget
    :finished => :finished
    :overflowed => :overflowed
  }
}

// How far several parts have got, between them.
pub fn Progress.of_all(parts: [Progress]) -> Progress {
  if parts.has(:open) { return :open }
  if parts.has(:overflowed) { :overflowed } else { :finished }
}
