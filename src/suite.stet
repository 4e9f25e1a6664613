// Finds a few cases that catch some faults between them.
import ../share/fault { Fault }
import ../share/rulebook { Rulebook, Values }

// `exposed` has the positions of the faults that show at these inputs.
data Probe { values: Values, exposed: List<Size> }

// Returns each case's inputs. There's none to spare, but a shorter suite may exist. The rulebook
// has to be small.
pub fn short_suite(rulebook: Rulebook, faults: [Fault]) -> List<Values> {
  probes = rulebook.combinations().map(values => probe_at(rulebook, faults, values))
  without_spares(best_first(probes, faults.size)).map(probe => copy probe.values)
}

fn probe_at(rulebook: Rulebook, faults: [Fault], values: Values) -> Probe {
  answer = rulebook.answer(values)
  var exposed = List<Size>()
  for at, fault in faults {
    if fault.altered.answer(values) != answer { exposed.push(at) }
  }

  Probe { values, exposed }
}

// Keeps taking the probe that exposes most of the faults that are left. The earliest wins a tie.
fn best_first(probes: [Probe], fault_count: Size) -> List<Probe> {
  var taken = List<Probe>(), is_left = List.filled(fault_count, true)
  loop {
    best = probes.max_by(probe => probe.exposed.count(at => is_left[at])) else return taken
    if not best.exposed.any(at => is_left[at]) { return taken }

    for at in best.exposed { is_left[at] = false }
    taken.push(best)
  }
}

// Goes from first to last, and drops each probe whose faults the others still there all expose.
fn without_spares(probes: [Probe]) -> List<Probe> {
  var kept = List<Probe>()
  for at, probe in probes {
    is_spare = probe.exposed.all(fault => exposes(kept, fault) or exposes(probes[at + 1..], fault))
    if not is_spare { kept.push(probe) }
  }

  kept
}

fn exposes(probes: [Probe], fault: Size) -> Bool { probes.any(probe => probe.exposed.has(fault)) }
