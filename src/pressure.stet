// Works out where a carton's weight and load press on the cartons under it. How far out a weight is
// decides whether they tip, so none of that leverage may be lost on the way down.
import ./geometry { Rect, Span }
import ./lever { find_lever }
import ./mass { Mass }
import ./stack { Contact }

const microns_per_mm = 1000

// Returns the part of a mass that presses on each contact. It's divided by area, unless it leans
// too far for that to hold it. The parts add up to the mass if the contacts can hold it at all.
pub fn press_on(contacts: [Contact], mass: Mass) -> List<Mass> {
  if contacts.is_empty() { return [] }
  patches = contacts.map(contact => contact.patch)
  areas = patches.map(patch => i128(patch.area()))
  by_area = placed(mass, divide(mass.ng, areas), patches)
  if Mass.total(by_area) == mass { return by_area }

  lever = find_lever(mass, patches) else return by_area
  var shares = divide(mass.ng - lever.left_ng - lever.right_ng, areas)
  shares[lever.left] += lever.left_ng
  shares[lever.right] += lever.right_ng
  placed(mass, shares, patches)
}

// Divides an amount in proportion to the parts, and loses none of it.
fn divide(amount: i128, parts: [i128]) -> List<i128> {
  var shares = List<i128>(), amount_left = amount, parts_left = parts.sum()
  for part in parts {
    share = if part == 0 {
      0
    } else {
      amount_left.mul_div(part, parts_left, :floor) else panic("a part of the whole")
    }

    shares.push(share)
    amount_left -= share
    parts_left -= part
  }

  shares
}

fn placed(mass: Mass, shares: [i128], patches: [Rect]) -> List<Mass> {
  xs = spread(mass.x_moment, shares, patches.map(patch => patch.x))
  ys = spread(mass.y_moment, shares, patches.map(patch => patch.y))
  List.filled_by(shares.size, k => Mass { ng: shares[k], x_moment: xs[k], y_moment: ys[k] })
}

// Returns each share's part of a moment, on one axis. A share presses at its contact's middle,
// shifted by as much as the weight leans, but never out of the contact. The others then make up for
// any that ran out of room. With a single contact, that's straight under the center.
fn spread(moment: i128, shares: [i128], spans: [Span]) -> List<i128> {
  var level: i128 = 0
  for k, span in spans { level += shares[k] * halfway_microns(span) }
  lean = (moment * microns_per_mm - level) / shares.sum()

  var moments = List.filled_by(spans.size, k => {
    within(spans[k], shares[k], shares[k] * (halfway_microns(spans[k]) + lean) / microns_per_mm)
  })

  var missing = moment - moments.sum()
  for k, span in spans {
    settled = within(span, shares[k], moments[k] + missing)
    missing -= settled - moments[k]
    moments[k] = settled
  }

  moments
}

// Returns the nearest moment to this one that a weight can have inside the span.
fn within(span: Span, ng: i128, moment: i128) -> i128 { moment.clamp(ng * span.from, ng * span.to) }

fn halfway_microns(span: Span) -> Int { (span.from + span.to) * microns_per_mm / 2 }
