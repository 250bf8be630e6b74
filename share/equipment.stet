// What a desk can have, and so what a person can ask for.

pub table Equipment | label: Str {
  monitor           | "Monitor"
  second_monitor    | "Second monitor"
  dock              | "Laptop dock"
  standing          | "Standing desk"
  ergonomic_chair   | "Ergonomic chair"
  wheelchair_access | "Wheelchair access"
}

pub fn covers(available: [Equipment], needs: [Equipment]) -> Bool {
  // The planner and the store's rules both call this, so only this claim would notice a slip in it.
  claim result == (every kind: Equipment {
    if needs.has(kind) { available.has(kind) }
  })

  needs.all(kind => available.has(kind))
}

// Lists each kind once, in the usual order, so that equal choices compare as equal.
pub fn in_order(kinds: [Equipment]) -> List<Equipment> {
  claim every kind: Equipment { result.has(kind) == kinds.has(kind) }

  Equipment.all.filter(kind => kinds.has(kind))
}

expect in_order([:dock, :monitor, :dock]) == [:monitor, :dock]
