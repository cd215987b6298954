// How many copies a piece should have, and where.
import ./units { Location }

pub const wanted_copies = 3
pub const wanted_locations = 2

// Locations are those away from home, since a fire at home would take the original too.
pub data Coverage { copies: Size, locations: Size }

// `holders` has the location of each copy.
pub fn Coverage.of(holders: [Location], home: Location) -> Coverage {
  claim result.copies == holders.size and result.locations <= result.copies

  var away = List<Location>()
  for location in holders {
    if location != home { away.push_unique(location) }
  }

  Coverage { copies: holders.size, locations: away.size }
}

pub fn Coverage.is_enough(self) -> Bool {
  @copies >= wanted_copies and @locations >= wanted_locations
}

expect Coverage.of(["salta", "home", "jujuy"], "home").is_enough()
expect not Coverage.of(["salta", "home", "salta"], "home").is_enough()
expect not Coverage.of(["salta", "jujuy"], "home").is_enough()
