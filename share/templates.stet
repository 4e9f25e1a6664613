// The plans that a host can start a draft from.
import ./plan { Plan }
import ./rulebook { Answer, Condition, Input, Number, Rule, Rulebook }

pub table Template | title: Str       | summary: Str {
  parcels          | "Parcel post"    | "Shipping charges by weight and zone"
  cinema           | "Cinema tickets" | "Prices by age and the hour of the show"
  car_hire         | "Car hire desk"  | "Who may drive, by three inputs"
  blank            | "From scratch"   | "One input and one rule to build on"
}

pub fn Template.plan(self) -> Plan {
  written = match self {
    :parcels => parcels()
    :cinema => cinema()
    :car_hire => car_hire()
    :blank => blank()
  }

  // It takes more than these ten cases to cover every fault that a full template has room for.
  Plan { ..written, cases_per_day: 2, days: 5 }
}

fn parcels() -> Plan {
  Plan {
    title: "Parcel post",
    story: "The depot has new software for its shipping charges, which go by weight in kilos and by zone. Find what's wrong with it before the customers do.",
    fault_count: 16,
    rulebook: Rulebook {
      inputs: [Input { name: "Weight", low: 1, high: 30 }, Input { name: "Zone", low: 1, high: 5 }],
      rules: [
        rule(1, [at_most(2), at_most(2)], "$4"),
        rule(2, [at_most(2), anything], "$7"),
        rule(3, [at_most(10), at_most(3)], "$9"),
        rule(4, [at_least(21), at_least(4)], "Refused"),
        rule(5, [between(11, 20), at_most(2)], "$14"),
        rule(6, [at_least(25), anything], "$30"),
      ],
      otherwise: "$19",
    },
  }
}

fn cinema() -> Plan {
  Plan {
    title: "Cinema tickets",
    story: "The Roxy's ticket machine has been reprogrammed, and the takings no longer add up.",
    fault_count: 18,
    rulebook: Rulebook {
      inputs: [
        Input { name: "Age", low: 0, high: 80 },
        Input { name: "Show hour", low: 10, high: 23 },
      ],
      rules: [
        rule(1, [at_most(15), at_least(21)], "No entry"),
        rule(2, [at_most(3), anything], "Free"),
        rule(3, [at_most(12), anything], "$6"),
        rule(4, [at_least(65), at_most(17)], "$6"),
        rule(5, [between(16, 25), between(14, 18)], "$8"),
        rule(6, [anything, at_most(12)], "$9"),
      ],
      otherwise: "$13",
    },
  }
}

fn car_hire() -> Plan {
  Plan {
    title: "Car hire desk",
    story: "The airport desk decides who drives away, and on what terms. Some of its terminals disagree.",
    fault_count: 24,
    rulebook: Rulebook {
      inputs: [
        Input { name: "Age", low: 18, high: 80 },
        Input { name: "Penalty points", low: 0, high: 12 },
        Input { name: "Car class", low: 1, high: 4 },
      ],
      rules: [
        rule(1, [anything, at_least(10), anything], "Decline"),
        rule(2, [at_most(24), anything, at_least(3)], "Decline"),
        rule(3, [at_most(20), at_least(4), anything], "Ask a manager"),
        rule(4, [at_least(75), anything, at_least(2)], "Ask a manager"),
        rule(5, [at_most(24), anything, anything], "Deposit"),
        rule(6, [anything, at_least(6), at_least(2)], "Deposit"),
        rule(7, [between(30, 65), at_most(2), at_most(3)], "Discount"),
      ],
      otherwise: "Standard",
    },
  }
}

fn blank() -> Plan {
  Plan {
    title: "Untitled rulebook",
    fault_count: 3,
    rulebook: Rulebook {
      inputs: [Input { name: "Score", low: 0, high: 20 }],
      rules: [rule(1, [at_least(10)], "Pass")],
      otherwise: "Fail",
    },
  }
}

fn rule(id: Int, take conditions: List<Condition>, take answer: Answer) -> Rule {
  Rule { id, conditions, answer }
}

const anything = Condition {}

fn at_most(high: Number) -> Condition { Condition { high } }
fn at_least(low: Number) -> Condition { Condition { low } }
fn between(low: Number, high: Number) -> Condition { Condition { low, high } }
