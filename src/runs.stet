// Judges runs of consecutive readings, so that the tape's error is allowed for once and can't add
// up.
import ./design { Design }
import ./pour { Pour, surface_before }

pub type Fault = short | falling

// The claims use the next few definitions, which share nothing with the code below them. A run
// starts with reading `first` and stops before reading `end`, counting from 0.

// All the concrete before reading `i`.
spec fn litres_before(pour: Pour, i: Int) -> Int {
  if i <= 0 or i > pour.trucks.size { return 0 }
  litres_before(pour, i - 1) + pour.trucks[i - 1].reading.volume_litres
}

pub spec fn has_fault(pour: Pour, design: Design, fault: Fault, first: Int, end: Int) -> Bool {
  rise = surface_before(pour, first) - surface_before(pour, end)
  cubic_mm = (litres_before(pour, end) - litres_before(pour, first)) * 1_000_000
  0 <= first < end <= pour.trucks.size and match fault {
    :short => 4 * cubic_mm * 113
      < 355 * design.diameter_mm * design.diameter_mm * (rise - design.level_tolerance_mm)
    :falling => -rise > design.level_tolerance_mm
  }
}

// The run has this fault, and no smaller run inside it does.
pub spec fn is_smallest(pour: Pour, design: Design, fault: Fault, first: Int, end: Int) -> Bool {
  has_fault(pour, design, fault, first, end) and every from in first..end {
    every to in from + 1..=end {
      if has_fault(pour, design, fault, from, to) { from == first and to == end }
    }
  }
}

// Returns the first reading of the run that ends with `last` and has this fault, unless there's no
// such run or a smaller one inside it has the fault too.
pub fn start_of_smallest(pour: Pour, design: Design, fault: Fault, last: Int) -> Int? {
  require 0 <= last < pour.trucks.size
  claim if result is some(first) { is_smallest(pour, design, fault, first, last + 1) }
  claim every first in 0..=last {
    if is_smallest(pour, design, fault, first, last + 1) { result == first }
  }

  allowed = allowance(design, fault)

  // `lost` is the loss from `first` to `last`, and `lost_sooner` is the most from `first` to any
  // reading before `last`.
  var lost = 0, lost_sooner = 0
  for first in reverse 0..last + 1 {
    loss = loss_in(pour, design, fault, first)
    lost += loss
    if first < last { lost_sooner = max(lost_sooner + loss, 0) }

    // If these readings lost nothing, a longer run would have the fault without them.
    if lost <= 0 or lost_sooner > allowed { return none }
    if lost > allowed { return first }
  }

  none
}

// The concrete that one reading lacks, or the height that it fell. It's negative for a gain.
fn loss_in(pour: Pour, design: Design, fault: Fault, index: Int) -> Int {
  reading = pour.trucks[index].reading
  rise = pour.level_after(index) - reading.level_mm
  match fault {
    :short => need_per_mm(design) * rise - units_per_litre * reading.volume_litres
    :falling => -rise
  }
}

fn allowance(design: Design, fault: Fault) -> Int {
  match fault {
    :short => need_per_mm(design) * design.level_tolerance_mm
    :falling => design.level_tolerance_mm
  }
}

// Concrete is counted in units that leave nothing to round, with 355/113 for pi as in the widths.
const units_per_litre = 4 * 113 * 1_000_000

fn need_per_mm(design: Design) -> Int { 355 * design.diameter_mm * design.diameter_mm }
