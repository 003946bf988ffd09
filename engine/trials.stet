// Decides which rows are worth ranking, of those that don't have to be.
//
// A ranking saves scanning the row at each revisit, but has to follow every change to a route, even
// one that can't matter. Either can cost a hundred times the other, depending on the edits. So a
// row that keeps being scanned is ranked on trial, for as long as that saves more than it costs.

// A row is scanned this many times before each trial, so that those which fail add little.
pub const patience = 32

// Credit is counted in edges read. To follow one change takes about as long as reading this many.
const cost_of_a_change = 128

// A trial begins with credit for this many scans, and can save up this many for a costly spell.
const first_credit = 4
const max_credit = 64

// A row that's waiting has the number of its scans so far, and one that's on trial has its credit.
type Trial = waiting(Int) | running(Credit)

type Credit = Int where 0 <= it <= max_credit << 32

// Each row's trial, by its position.
pub type Trials { rows: Map<Int, Trial> }

pub fn Trials.new() -> Trials { Trials { rows: Map() } }

// Counts a revisit of a row with this many inputs, and returns whether the row should be ranked.
pub fn Trials.count_revisit(edit self, position: Int, size: u32) -> Bool {
  claim never panics

  edit trial = @rows.get_or_insert(position, :waiting(0))
  trial = match trial {
    :waiting(scans) if scans < patience => :waiting(scans + 1)
    :waiting(_) => :running(first_credit * Int(size))
    :running(credit) => :running(min(credit + size, max_credit * Int(size)))
  }

  trial is :running(_)
}

// Counts a change to one of a ranked row's routes, and returns whether that ends a trial.
pub fn Trials.count_change(edit self, position: Int) -> Bool {
  claim never panics

  edit trial = @rows.get(position) else return false
  trial = match trial {
    :running(credit) if credit >= cost_of_a_change => :running(credit - cost_of_a_change)
    else => :waiting(0)
  }

  trial is :waiting(_)
}
