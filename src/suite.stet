// Finds a few cases that catch some faults between them.
import ../share/fault { Fault }
import ../share/rulebook { Rulebook, Values }

// A fault, and the number that the results know it by.
pub data NumberedFault { number: Int, fault: Fault }

// `exposed` only has the numbers of the faults that its suite is for.
pub data SuiteCase { key number: Int, values: Values, answer: Text, exposed: List<Int> }

// The short suite for these faults, as the results show it.
pub fn for_faults(rulebook: Rulebook, faults: [NumberedFault]) -> List<SuiteCase> {
  claim is_for(rulebook, faults, result)

  inputs = short_suite(rulebook, faults.map(it => copy it.fault))
  List.filled_by(inputs.size, at => SuiteCase {
    number: at + 1,
    values: inputs[at],
    answer: rulebook.answer(inputs[at]),
    exposed: faults.filter(it => it.fault.shows_at(rulebook, inputs[at])).map(it => it.number),
  })
}

// `exposed` has the positions of the faults that show at these inputs.
data Probe { values: Values, exposed: List<Size> }

// Returns each case's inputs. There's none to spare, but a shorter suite may exist. The rulebook
// has to be small.
pub fn short_suite(rulebook: Rulebook, faults: [Fault]) -> List<Values> {
  claim every values in result { rulebook.allows(values) }
  claim every fault in faults {
    if fault.is_real(rulebook) {
      any values in result { fault.shows_at(rulebook, values) }
    }
  }

  // Each case is the only one to catch some fault.
  claim every at in 0..result.size {
    any fault in faults {
      every other in 0..result.size { fault.shows_at(rulebook, result[other]) == (other == at) }
    }
  }

  probes = rulebook.combinations().map(values => probe_at(rulebook, faults, values))
  kept = without_spares(best_first(probes, faults.size))
  prove every probe in kept { probe.is_true_of(rulebook, faults) }
  suite = kept.map(probe => copy probe.values)
  prove every at in 0..kept.size {
    any fault in kept[at].exposed {
      fault < faults.size and every other in 0..kept.size {
        faults[fault].shows_at(rulebook, suite[other]) == (other == at)
      }
    }
  }

  suite
}

fn probe_at(rulebook: Rulebook, faults: [Fault], values: Values) -> Probe {
  claim result.values == values and result.is_true_of(rulebook, faults)

  answer = rulebook.answer(values)
  var exposed = List<Size>()
  for at, fault in faults {
    if fault.altered.answer(values) != answer { exposed.push(at) }
  }

  Probe { values, exposed }
}

// Keeps taking the probe that exposes most of the faults that are left. The earliest wins a tie.
fn best_first(probes: [Probe], fault_count: Size) -> List<Probe> {
  claim keeps_every_fault(probes, result)

  var taken = List<Probe>(), is_left = List.filled(fault_count, true)
  loop {
    invariant every probe in taken { probes.has(probe) }
    invariant every at in 0..is_left.size { is_left[at] or exposes(taken, at) }

    best = probes.max_by(probe => probe.exposed.count(at => is_left[at])) else return taken
    if not best.exposed.any(at => is_left[at]) { return taken }

    for at in best.exposed { is_left[at] = false }
    taken.push(best)
  }
}

// Goes from first to last, and drops each probe whose faults the others still there all expose.
fn without_spares(probes: [Probe]) -> List<Probe> {
  claim keeps_every_fault(probes, result)
  claim every at in 0..result.size { is_needed(result, at, []) }

  var kept = List<Probe>()
  for at, probe in probes {
    invariant every it in kept { probes.has(it) }
    invariant every fault: Size {
      if exposes(probes, fault) { exposes(kept, fault) or exposes(probes[at..], fault) }
    }

    invariant every place in 0..kept.size { is_needed(kept, place, probes[at..]) }

    is_spare = probe.exposed.all(fault => exposes(kept, fault) or exposes(probes[at + 1..], fault))
    if not is_spare { kept.push(probe) }
  }

  kept
}

fn exposes(probes: [Probe], fault: Size) -> Bool { probes.any(probe => probe.exposed.has(fault)) }

// ## What's proved of a suite

// Each case is allowed, is right and says what it exposes. Between them they catch every fault
// that's real, as all the saved ones are by `State.rules`, and each is the only one to catch some.
pub spec fn is_for(rulebook: Rulebook, faults: [NumberedFault], cases: [SuiteCase]) -> Bool {
  (every case in cases {
    rulebook.allows(case.values)
      and case.answer == rulebook.answer(case.values)
      and case.exposed == faults.filter(it => case.catches(it.fault)).map(it => it.number)
  })
    and (every it in faults {
      if it.fault.is_real(rulebook) {
        any case in cases { case.catches(it.fault) }
      }
    })
    and every at in 0..cases.size {
      any it in faults {
        every other in 0..cases.size { cases[other].catches(it.fault) == (other == at) }
      }
    }
}

spec fn SuiteCase.catches(self, fault: Fault) -> Bool { fault.altered.answer(@values) != @answer }

// ## What's proved of the two steps

spec fn Probe.is_true_of(self, rulebook: Rulebook, faults: [Fault]) -> Bool {
  every at: Size {
    @exposed.has(at) == (at < faults.size and faults[at].shows_at(rulebook, @values))
  }
}

spec fn keeps_every_fault(probes: [Probe], chosen: [Probe]) -> Bool {
  (every probe in chosen { probes.has(probe) }) and every fault: Size {
    if exposes(probes, fault) { exposes(chosen, fault) }
  }
}

// Whether that probe exposes a fault that no other does, whether it's kept or still to come.
spec fn is_needed(kept: [Probe], at: Int, to_come: [Probe]) -> Bool {
  any fault in kept[at].exposed {
    not exposes(to_come, fault)
      and every other in 0..kept.size { other == at or not kept[other].exposed.has(fault) }
  }
}
