// Finds forbidden neighbors: goods that are too close together, or one above the other.
import ./blame { is_bad_company }
import ./faults { Above, Fault, TooClose }
import ./laws { breaks_keep_apart, breaks_never_above, is_never_above, is_separated, keeps_apart }
import ./plan { Carton, Distance, KeepApart, NeverAbove, Rules }

// Returns a fault for each rule about this carton's goods that it breaks. `cartons` may include it.
pub fn separation_faults(carton: Carton, cartons: [Carton], rules: Rules) -> List<Fault> {
  claim result.is_empty() == is_separated(carton, cartons, rules)
  claim every fault in result { is_bad_company(fault, carton, cartons, rules) }

  var faults = List<Fault>()
  for at, rule in rules.keep_apart {
    invariant faults.is_empty()
      == keeps_apart(carton, cartons, rules.keep_apart[..at], rules.contact_gap_mm)

    if carton.goods != rule.goods { continue }
    others = ids_of(cartons, other => is_too_close(carton, other, rule, rules.contact_gap_mm))
    if others.is_empty() { continue }
    faults.push(:too_close(TooClose {
      carton: carton.id,
      goods: rule.goods,
      others,
      other_goods: rule.from,
      min_gap_mm: rule.min_gap_mm,
    }))
  }

  spec is_apart = faults.is_empty()
  for at, rule in rules.never_above {
    invariant faults.is_empty()
      == (is_apart and is_never_above(carton, cartons, rules.never_above[..at]))

    if carton.goods != rule.goods { continue }
    others = ids_of(cartons, other => is_wrongly_above(carton, other, rule))
    if others.is_empty() { continue }
    faults.push(:above(Above {
      carton: carton.id,
      goods: rule.goods,
      others,
      other_goods: rule.over,
    }))
  }

  faults
}

// Whether these two cartons break no rule between them, in either direction.
pub fn may_be_neighbors(a: Carton, b: Carton, rules: Rules) -> Bool {
  gap = rules.contact_gap_mm
  not rules.keep_apart.any(rule => is_too_close(a, b, rule, gap) or is_too_close(b, a, rule, gap))
    and not rules.never_above.any(
      rule => is_wrongly_above(a, b, rule) or is_wrongly_above(b, a, rule)
    )
}

// The gap is the shortest straight line between the two, whatever is in between.
fn is_too_close(carton: Carton, other: Carton, rule: KeepApart, contact_gap_mm: Distance) -> Bool {
  claim result == breaks_keep_apart(carton, other, rule, contact_gap_mm)

  if carton.goods != rule.goods or other.goods != rule.from or carton.id == other.id {
    return false
  }

  a = carton.block()
  b = other.block()
  dx = a.x.gap_to(b.x)
  dy = a.y.gap_to(b.y)
  dz = a.z.gap_to(b.z)

  // One carton may rest on another across the contact gap, and then they touch.
  is_resting = dz <= contact_gap_mm and (a.is_above(b) or b.is_above(a))
  is_resting or dx * dx + dy * dy + dz * dz < rule.min_gap_mm * rule.min_gap_mm
}

// A leak runs down through every layer, so the distance doesn't matter.
fn is_wrongly_above(carton: Carton, other: Carton, rule: NeverAbove) -> Bool {
  claim result == breaks_never_above(carton, other, rule)

  carton.block().is_above(other.block()) and carton.goods == rule.goods and other.goods == rule.over
}

fn ids_of(cartons: [Carton], is_wanted: pure fn(Carton) -> Bool) -> List<Text> {
  claim result.is_empty() == every carton in cartons { not is_wanted(carton) }
  claim every id in result {
    any carton in cartons { carton.id == id and is_wanted(carton) }
  }

  var ids = List<Text>()
  for carton in cartons {
    if is_wanted(carton) { ids.push(carton.id) }
  }

  ids
}
