// The places that are worth judging in full for one carton, best first. A shortlist lists the
// spots, drops those that the forecast rules out, and ranks the rest. Its callers differ only in
// which spots they start from, and in what they then ask of each.
import ./forecast { Forecast }
import ./judging { Judgment }
import ./plan { Carton, Rules }
import ./spots { Spot, find_spots, find_top_spots }
import ./work { Work }

pub type Shortlist {
  carton: read Carton,
  // The judgment of the pallet without the carton.
  rest: read Judgment,
  forecast: Forecast,
  // The best is the last.
  spots: List<Spot>,
}

// Every place, even under another carton. Unless it `may_weigh_down` a carton that tips, it has to
// prop that one up. Listing these doesn't count as work.
pub fn Shortlist.anywhere(
  carton: Carton,
  rest: Judgment,
  rules: Rules,
  may_weigh_down: Bool = true,
  better_than: Spot? = none,
) -> Shortlist {
  from carton, rest

  forecast = Forecast(carton, rest, may_weigh_down)
  var spots = find_spots(carton, rest.stack, rules, forecast.needs_prop())
  if better_than?.rank(carton) is some(limit) { spots.retain(spot => spot.rank(carton) < limit) }
  Shortlist.of(spots, carton, rest, forecast)
}

// Just the places with nothing above them, where it may weigh down a carton that tips.
pub fn Shortlist.on_top(
  carton: Carton,
  rest: Judgment,
  rules: Rules,
  edit work: Work,
) -> Shortlist {
  from carton, rest

  spots = find_top_spots(carton, rest.stack, rules, edit work)
  Shortlist.of(spots, carton, rest, Forecast(carton, rest, may_weigh_down: true))
}

fn Shortlist.of(
  take spots: List<Spot>,
  carton: Carton,
  rest: Judgment,
  take forecast: Forecast,
) -> Shortlist {
  from carton, rest

  spots.retain(spot => forecast.could_work(spot))
  spots.sort_by(spot => spot.rank(carton))
  spots.reverse()
  Shortlist { carton, rest, forecast, spots }
}

// Leveling is the forecast's slowest test, and most callers stop early, so it's left until now.
pub Shortlist is Iterator {
  fn next(edit self) -> Spot? {
    loop {
      spot = try @spots.pop()
      if @forecast.could_level_all(spot, @carton, @rest) { return spot }
    }
  }
}
