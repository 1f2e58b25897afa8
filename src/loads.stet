// Passes weight down a stack, in whole grams.
import ./stack { Contact, Footing, Stack, total_area }

pub data Loads {
  // For each carton, all the weight that reaches its top.
  on_top: List<Int>,
  // For each carton, the weight that it puts on each of its contacts.
  shares: List<List<Int>>,
  on_pallet: Int,
}

// Divides a weight among contacts by their areas. What's lost in rounding one share down is carried
// into the next.
pub fn split(grams: Int, contacts: [Contact]) -> List<Int> {
  proved require grams >= 0 and every contact in contacts { contact.patch.area() > 0 }
  claim is_fair_split(result, grams, contacts)

  whole = contacts.sum(contact => contact.patch.area())
  var shares = List<Int>(), carry: i128 = 0
  for at, contact in contacts {
    invariant shares.size == at
    invariant 0 <= carry and (carry < whole or at == 0 and carry == 0)
    invariant shares.sum() * whole + carry == grams * total_area(contacts[..at])
    invariant every k in 0..at { is_fair_share(shares[k], grams, contacts[k], whole) }

    due = i128(grams) * contact.patch.area() + carry
    shares.push(Int(due / whole))
    carry = due % whole
  }

  shares
}

pub fn pass_down(stack: Stack) -> Loads {
  // The weight reaching the pallet equals the cartons' total weight, to the gram.
  claim result.on_pallet == stack.cartons.sum(carton => carton.weight_g)
  claim is_passed_down(stack, result)

  count = stack.cartons.size
  var on_top = List.filled(count, 0), shares = List.filled(count, List<Int>()), on_pallet = 0
  for at, carton in reverse stack.cartons {
    invariant on_top.size == count and shares.size == count
    invariant every load in on_top { load >= 0 }
    invariant on_pallet + on_top[..at].sum() == stack.cartons[at..].sum(each => each.weight_g)
    invariant every i in 0..at { shares[i].size == 0 }
    invariant every i in at..count {
      is_fair_split(shares[i], stack.cartons[i].weight_g + on_top[i], stack.footings[i].contacts)
    }

    invariant every i in 0..count { on_top[i] == received(i, shares, stack.footings) }

    grams = carton.weight_g + on_top[at]
    contacts = stack.footings[at].contacts
    if contacts.is_empty() { on_pallet += grams }
    parts = split(grams, contacts)
    prove on_top[..at + 1].sum() == on_top[..at].sum() + on_top[at]
    add_shares(edit on_top[..at], parts, contacts)
    prove every i in 0..count {
      received(i, shares.with_item_at(at, parts), stack.footings)
        == received(i, shares, stack.footings) + sent_to(i, parts, contacts)
    } by {
      one_more_sender(i, shares, stack.footings, at, parts)
    }

    prove every i in at..count { sent_to(i, parts, contacts) == 0 }
    shares[at] = parts
  }

  Loads { on_top, shares, on_pallet }
}

fn add_shares(edit on_top: [Int], shares: [Int], contacts: [Contact]) {
  proved require shares.size == contacts.size
  proved require every contact in contacts { contact.below < on_top.size }
  claim on_top.sum() == (old on_top).sum() + shares.sum()
  claim every i in 0..on_top.size { on_top[i] == (old on_top)[i] + sent_to(i, shares, contacts) }

  for k, contact in contacts { on_top[contact.below] += shares[k] }
}

// The share is less than a gram from its exact proportion.
spec fn is_fair_share(share: Int, grams: Int, contact: Contact, whole: Int) -> Bool {
  share >= 0 and -whole < share * whole - grams * contact.patch.area() < whole
}

spec fn is_fair_split(shares: [Int], grams: Int, contacts: [Contact]) -> Bool {
  shares.size == contacts.size
    and (contacts.size == 0 or shares.sum() == grams)
    and every k in 0..contacts.size {
      is_fair_share(shares[k], grams, contacts[k], total_area(contacts))
    }
}

// What one carton's shares put on the carton at `lower`.
spec fn sent_to(lower: Int, shares: [Int], contacts: [Contact]) -> Int {
  sent_by_first(shares.size, lower, shares, contacts)
}

spec fn sent_by_first(count: Int, lower: Int, shares: [Int], contacts: [Contact]) -> Int {
  decreases count
  claim if every share in shares { share >= 0 } { result >= 0 }
  claim if every contact in contacts { contact.below != lower } { result == 0 }

  if count <= 0 or count > shares.size or count > contacts.size { return 0 }
  last = if contacts[count - 1].below == lower { shares[count - 1] } else { 0 }
  sent_by_first(count - 1, lower, shares, contacts) + last
}

// What all the cartons' shares put on the carton at `lower`.
spec fn received(lower: Int, shares: [List<Int>], footings: [Footing]) -> Int {
  range_list(0, min(shares.size, footings.size))
    .sum(upper => sent_to(lower, shares[upper], footings[upper].contacts))
}

proof fn one_more_sender(
  lower: Int,
  shares: [List<Int>],
  footings: [Footing],
  at: Int,
  parts: [Int],
) {
  require 0 <= at < shares.size, shares.size == footings.size, shares[at].size == 0
  claim received(lower, shares.with_item_at(at, parts), footings)
    == received(lower, shares, footings) + sent_to(lower, parts, footings[at].contacts)

  after = shares.with_item_at(at, parts)
  sum_differs_at(
    range_list(0, shares.size),
    at,
    upper => sent_to(lower, shares[upper], footings[upper].contacts),
    upper => sent_to(lower, after[upper], footings[upper].contacts),
  )
}

// Each carton passes on its own weight and all of its load, and its load is all that it's passed.
pub spec fn is_passed_down(stack: Stack, loads: Loads) -> Bool {
  count = stack.cartons.size
  loads.on_top.size == count and loads.shares.size == count and every at in 0..count {
    is_fair_split(
      loads.shares[at],
      stack.cartons[at].weight_g + loads.on_top[at],
      stack.footings[at].contacts,
    ) and loads.on_top[at] == received(at, loads.shares, stack.footings)
  }
}
