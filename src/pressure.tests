import ./plan { Carton, Weight }
import ./samples { carton }

fn contact_under(c: Carton) -> Contact { Contact { below: 0, patch: c.block().footprint() } }

fn posts() -> List<Contact> {
  [0, 900].map(x => contact_under(carton("post", x, 0, 0, width: 100)))[..]
}

fn grams_on_posts(x: Int) -> List<i128> {
  press_on(posts(), Mass.of(carton("cans", x - 10, 0, 0, width: 20)))
    .map(press => press.ng.div_round(1_000_000_000, :half_even) else never)
}

test "a weight is divided by area for as long as that can hold it" {
  expect grams_on_posts(each(450, 500, 550)) == [500, 500]
}

test "past that, the post that it leans toward takes more" {
  expect grams_on_posts(250) == [750, 250]
  expect grams_on_posts(990) == [10, 990]
}

// Each post is under the middle of one weight, and one more is on the very corner of the first.
test "a weight that's over its contacts is passed on whole, at any size" (
  first: Carton,
  others: List<Carton>,
  corner_g: Weight,
) {
  cartons = [first] + others
  ng = Mass.of(Carton { ..first, weight_g: corner_g }).ng
  corner = Mass { ng, x_moment: ng * first.x_mm, y_moment: ng * first.y_mm }
  mass = Mass.total(cartons.map(c => Mass.of(c))).plus(corner)
  expect Mass.total(press_on(cartons.map(c => contact_under(c)), mass)) == mass
}
