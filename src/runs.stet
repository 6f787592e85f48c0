// Judges runs of consecutive readings, so that the tape's error is allowed for once and can't add
// up.
import ./design { Design }
import ./pour { Pour, surface_before }

pub type Fault = short | falling

// The claims use the next few definitions, which share nothing with the code below them. A run
// starts with reading `first` and stops before reading `end`, counting from 0.

// All the concrete before reading `i`.
spec fn litres_before(pour: Pour, i: Int) -> Int {
  if i <= 0 or i > pour.trucks.size { return 0 }
  litres_before(pour, i - 1) + pour.trucks[i - 1].reading.volume_litres
}

pub spec fn has_fault(pour: Pour, design: Design, fault: Fault, first: Int, end: Int) -> Bool {
  rise = surface_before(pour, first) - surface_before(pour, end)
  cubic_mm = (litres_before(pour, end) - litres_before(pour, first)) * 1_000_000
  0 <= first < end <= pour.trucks.size and match fault {
    :short => 4 * cubic_mm * 113
      < 355 * design.diameter_mm * design.diameter_mm * (rise - design.level_tolerance_mm)
    :falling => -rise > design.level_tolerance_mm
  }
}

// The run has this fault, and no smaller run inside it does.
pub spec fn is_smallest(pour: Pour, design: Design, fault: Fault, first: Int, end: Int) -> Bool {
  has_fault(pour, design, fault, first, end) and every from in first..end {
    every to in from + 1..=end {
      if has_fault(pour, design, fault, from, to) { from == first and to == end }
    }
  }
}

// Small errors can't add up unnoticed, however the concrete is divided into readings.
pub proof fn holds_a_smallest(pour: Pour, design: Design, fault: Fault, first: Int, end: Int) {
  require has_fault(pour, design, fault, first, end)
  claim any from in first..end {
    any to in from + 1..=end { is_smallest(pour, design, fault, from, to) }
  }

  decreases end - first

  if not is_smallest(pour, design, fault, first, end) {
    prove every from in first..end {
      every to in from + 1..=end {
        if has_fault(pour, design, fault, from, to) and to - from < end - first {
          any a in first..end {
            any b in a + 1..=end { is_smallest(pour, design, fault, a, b) }
          }
        }
      }
    } by {
      holds_a_smallest(pour, design, fault, from, to)
    }
  }
}

// A run that falls holds a smallest one that begins within the tolerance of its own first level.
pub proof fn a_smallest_fall_starts_high(pour: Pour, design: Design, first: Int, end: Int) {
  require has_fault(pour, design, :falling, first, end)
  claim any from: Int, to: Int {
    is_smallest(pour, design, :falling, from, to)
      and surface_before(pour, from) <= surface_before(pour, first) + design.level_tolerance_mm
  }

  decreases end - first

  holds_a_smallest(pour, design, :falling, first, end)
  prove every sooner in first + 1..end {
    if has_fault(pour, design, :falling, first, sooner) {
      any from: Int, to: Int {
        is_smallest(pour, design, :falling, from, to)
          and surface_before(pour, from) <= surface_before(pour, first) + design.level_tolerance_mm
      }
    }
  } by {
    a_smallest_fall_starts_high(pour, design, first, sooner)
  }
}

// With no tolerance, each reading is judged by itself.
pub proof fn no_tolerance_no_runs(pour: Pour, design: Design, fault: Fault, first: Int, end: Int) {
  require design.level_tolerance_mm == 0
  claim is_smallest(pour, design, fault, first, end)
    == (end == first + 1 and has_fault(pour, design, fault, first, end))
}

// 355/113 is as good as pi: a run that lacks any concrete is short, and one with a part in nine
// million to spare isn't.
pub proof fn short_goes_by_pi(pour: Pour, design: Design, first: Int, end: Int) {
  require 0 <= first < end <= pour.trucks.size

  spec rise = surface_before(pour, first) - surface_before(pour, end) - design.level_tolerance_mm
  spec square_mm = design.diameter_mm * design.diameter_mm
  spec cubic_mm = pour.trucks[first..end].sum(logged => logged.reading.volume_litres) * 1_000_000
  claim if 4 * cubic_mm * 100_000_000 < 314_159_266 * square_mm * rise {
    has_fault(pour, design, :short, first, end)
  }

  claim if 4 * cubic_mm * 1_000_000 >= 3_141_593 * square_mm * rise {
    not has_fault(pour, design, :short, first, end)
  }

  litres_of_run(pour, first, end)
}

// Returns the first reading of the run that ends with `last` and has this fault, unless there's no
// such run or a smaller one inside it has the fault too.
pub fn start_of_smallest(pour: Pour, design: Design, fault: Fault, last: Int) -> Int? {
  require 0 <= last < pour.trucks.size
  claim if result is some(first) { is_smallest(pour, design, fault, first, last + 1) }
  claim every first in 0..=last {
    if is_smallest(pour, design, fault, first, last + 1) { result == first }
  }

  proof faults_are_losses(pour, design, fault)
  allowed = allowance(design, fault)
  spec at_end = lost_before(pour, design, fault, last + 1)

  // `lost` is the loss from `first` to `last`, and `lost_sooner` is the most from `first` to any
  // reading before `last`.
  var lost = 0, lost_sooner = 0
  for first in reverse 0..last + 1 {
    invariant lost == at_end - lost_before(pour, design, fault, first)
    invariant every from in first..=last {
      0 < at_end - lost_before(pour, design, fault, from) <= allowed
    }

    invariant if first > last { lost_sooner == 0 }
    invariant every to in first..=last {
      lost_before(pour, design, fault, to) - lost_before(pour, design, fault, first) <= lost_sooner
    }

    invariant first > last or any to in first..=last {
      lost_before(pour, design, fault, to) - lost_before(pour, design, fault, first) == lost_sooner
    }

    loss = loss_in(pour, design, fault, first)
    lost += loss
    if first < last { lost_sooner = max(lost_sooner + loss, 0) }

    // If these readings lost nothing, a longer run would have the fault without them.
    if lost <= 0 or lost_sooner > allowed { return none }
    if lost > allowed { return first }
  }

  none
}

// The concrete that one reading lacks, or the height that it fell. It's negative for a gain.
fn loss_in(pour: Pour, design: Design, fault: Fault, index: Int) -> Int {
  require 0 <= index < pour.trucks.size
  claim result
    == lost_before(pour, design, fault, index + 1) - lost_before(pour, design, fault, index)

  reading = pour.trucks[index].reading
  rise = pour.level_after(index) - reading.level_mm
  match fault {
    :short => need_per_mm(design) * rise - units_per_litre * reading.volume_litres
    :falling => -rise
  }
}

fn allowance(design: Design, fault: Fault) -> Int {
  match fault {
    :short => need_per_mm(design) * design.level_tolerance_mm
    :falling => design.level_tolerance_mm
  }
}

// Concrete is counted in units that leave nothing to round, with 355/113 for pi as in the widths.
const units_per_litre = 4 * 113 * 1_000_000

fn need_per_mm(design: Design) -> Int { 355 * design.diameter_mm * design.diameter_mm }

// A running total of the losses, from an arbitrary start.
spec fn lost_before(pour: Pour, design: Design, fault: Fault, i: Int) -> Int {
  match fault {
    :short =>
      -need_per_mm(design) * surface_before(pour, i) - units_per_litre * litres_before(pour, i)
    :falling => surface_before(pour, i)
  }
}

proof fn faults_are_losses(pour: Pour, design: Design, fault: Fault) {
  claim allowance(design, fault) >= 0
  claim every first in 0..pour.trucks.size {
    every end in first + 1..=pour.trucks.size {
      has_fault(pour, design, fault, first, end)
        == (lost_before(pour, design, fault, end) - lost_before(pour, design, fault, first)
          > allowance(design, fault))
    }
  }
}

proof fn litres_of_run(pour: Pour, first: Int, end: Int) {
  require 0 <= first <= end <= pour.trucks.size
  claim litres_before(pour, end) - litres_before(pour, first)
    == pour.trucks[first..end].sum(logged => logged.reading.volume_litres)
}
