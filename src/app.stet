// What the ringer has chosen, and what she can do. This module knows nothing about the terminal.
import ./change { Bell }
import ./library { Listing }
import ./method { Method }

const first_method = "Plain Bob Minor"

// The treble only hunts in most methods, so the 2 is the more useful bell to start with.
const first_bell = 1

pub type App {
  pub readonly listings: List<Listing>,
  pub readonly selected: Size,
  // The state is copied for every event, and a course can be long.
  pub readonly method: Frozen<Method>,
  pub readonly bell: Bell,
}

pub fn App.new() -> App {
  listings = library.standard
  selected = listings.find_where(each => each.name == first_method) else panic("it's listed")
  App { listings, selected, method: method_for(listings[selected]), bell: first_bell }
}

fn method_for(listing: Listing) -> Frozen<Method> {
  Frozen.of(Method.new(listing.notation, listing.stage) catch _ { panic("listed notation works") })
}

pub fn App.listing(self) -> read Listing { @listings[@selected] }

pub fn App.select(edit self, position: Size) {
  @selected = position
  @method = method_for(@listings[position])
  @bell = min(@bell, @method.stage - 1)
}

pub fn App.step_bell(edit self, step: Int) { @bell = (@bell + step).floor_mod(@method.stage) }
