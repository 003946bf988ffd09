// Decides which rows are worth ranking, of those that row_policy.stet puts on trial.
//
// A ranking saves scanning the row at each revisit, but has to follow every change to a route, even
// one that can't matter. Either can cost a hundred times the other, depending on the edits. So a
// row that keeps being scanned is ranked on trial, for as long as that saves more than it costs.

// A row is scanned this many times before each trial, so that those which fail add little.
pub const patience = 32

// Credit is counted in edges read. To follow one change takes about as long as reading this many.
const cost_of_a_change = 128

// A trial begins with credit for this many scans, and can save up this many for a costly spell.
const first_credit = 4
const max_credit = 64

// A row that's waiting has the number of its scans so far, and one that's on trial has its credit.
type Trial = waiting(Int) | running(Credit)

type Credit = Int where 0 <= it <= max_credit << 32

data Scan { position: Int, size: u32 }

pub type Trials {
  rows: Map<Int, Trial>,  // Each row's trial, by its position.
  scans: List<Scan>,      // Those of the edit that's being made.
}

pub fn Trials.new() -> Trials { Trials { rows: Map(), scans: [] } }

// Counts a revisit of a row with this many inputs, and returns whether the row should be ranked.
pub fn Trials.count_revisit(edit self, position: Int, size: u32) -> Bool {
  claim never panics

  if edit @rows.get(position) is some(trial) and trial is :running(credit) {
    trial = :running(min(credit + size, max_credit * Int(size)))
    return true
  }

  @scans.push(Scan { position, size })
  false
}

pub fn Trials.has_scans(self) -> Bool { not @scans.is_empty() }

// Counts an edit's scans, given the number of edges by which its moves could spread. It had to read
// those anyway, so unless the scans read many more, there's little for a trial to save.
pub fn Trials.count_scans(edit self, spread: i128) {
  claim never panics

  if @scans.sum(scan => i128(scan.size)) / 2 > spread {
    for Scan { position, size } in @scans {
      edit trial = @rows.get_or_insert(position, :waiting(0))
      trial = match trial {
        :waiting(scans) if scans < patience - 1 => :waiting(scans + 1)
        else => :running(first_credit * Int(size))
      }
    }
  }

  @scans.clear()
}

// Counts a change to one of a ranked row's routes, and returns whether that ends a trial.
pub fn Trials.count_change(edit self, position: Int) -> Bool {
  claim never panics

  edit trial = @rows.get(position) else return false
  trial = match trial {
    :running(credit) if credit >= cost_of_a_change => :running(credit - cost_of_a_change)
    else => :waiting(0)
  }

  trial is :waiting(_)
}
