// How the search for steps decides when to stop.
//
// It can't go by the clock, or a slow machine would give a picker different steps from a fast one.
// So each costly operation adds an estimate of its time to a count, and the search stops when a
// budget is spent. Every estimate and every budget is in this file.
//
// The estimates follow the shape of each operation's loops. Their factors aren't derived from
// anything: they were set by hand, so that a unit took roughly a quarter of a microsecond on one
// machine, and were tried on awkward pallets of 100 cartons. The budgets keep such a pallet well
// under the 10 seconds that NOTES.md allows.
//
// THE COUNT IS PART OF THE ANSWER. It decides where each search stops, and in restack.stet it also
// decides when drafts are dropped and how much worse one may get. So a new figure here, or one call
// of `Job.judge` more or fewer, can change a picker's steps. They'd still be safe, since
// `is_restack` checks them. If you only mean to make the code faster or tidier, keep the count as
// it is. restack.tests records it for two pallets.

// For the main search, in restack.stet. This is a second or two.
pub const search_budget = 9_000_000

// For better places once a route is found, in finishing.stet. Every carton that's left off is tried
// whatever that takes.
pub const better_places_budget = 3_000_000

// For places on top that pass but have no safe order, in relieving.stet. The first place has one,
// unless the other cartons need the weak one to balance them as they go back.
pub const stuck_places_budget = 9_000_000

// For other orders after the first dead end, in order.stet. Each search for an order gets this
// anew, and what it spends also counts against its caller's budget.
pub const backtracking_budget = 400_000

pub type Work { pub readonly spent: Int }

pub fn Work.new() -> Work { Work { spent: 0 } }

// Finding what rests on what compares every pair of cartons.
pub fn Work.add_judgment(edit self, cartons: Size) { @spent += cartons + cartons * cartons / 100 }

// Seeing whether a carton's old place is free and held up.
pub fn Work.add_home_check(edit self, cartons: Size) { @spent += 1 + cartons / 32 }

// Seeing whether a carton would tip in a place, or be near the wrong goods.
pub fn Work.add_place_check(edit self, cartons: Size) { @spent += 1 + cartons / 16 }

// Listing the heights that a carton could go at, and making its forecast.
pub fn Work.add_height_listing(edit self, cartons: Size) { @spent += cartons }

// Listing the spots at one height. `comparisons` adds up the two estimates below.
pub fn Work.add_spot_listing(edit self, cartons: Size, comparisons: Int, spots: Size) {
  @spent += cartons / 2 + comparisons / 64 + 2 * spots
}

// Listing this many positions along the deck's sides, and seeing that each keeps it in balance.
pub fn comparisons_for_positions(positions: Int) -> Int { 16 * positions }

// Narrowing the neighbors to one row, and going along it.
pub fn comparisons_for_row(obstacles: Size, positions: Size) -> Int {
  64 + obstacles + 2 * positions
}

// Trying one carton as the next step, apart from judging the pallet that it leaves.
pub fn Work.add_step_trial(edit self, dead_ends: Size, steps: Size) {
  @spent += dead_ends / 8 + steps / 2
}
