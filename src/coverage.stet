// How many copies a piece should have, and where.
import ./units { Location }

pub const wanted_copies = 3
pub const wanted_locations = 2

// Locations are those away from home, since a fire at home would take the original too.
pub data Coverage { copies: Size, locations: Size }

// `holders` has the location of each copy.
pub fn Coverage.of(holders: [Location], home: Location) -> Coverage {
  claim result.copies == holders.size and result.locations <= result.copies
  claim result.locations == count_away(holders, home)
  claim (result.locations >= 2) == has_two_away(holders, home)

  var away = List<Location>()
  for at, location in holders {
    invariant every place: Location {
      away.has(place) == (place != home and holders[..at].has(place))
    }

    if location != home { away.push_unique(location) }
  }

  Coverage { copies: holders.size, locations: away.size }
}

// How many different locations there are, apart from home.
pub spec fn count_away(locations: [Location], home: Location) -> Int {
  last = locations.last() else return 0
  earlier = locations[..locations.size - 1]
  count_away(earlier, home) + (if last == home or earlier.has(last) { 0 } else { 1 })
}

pub spec fn has_two_away(locations: [Location], home: Location) -> Bool {
  any one in locations {
    any other in locations { one != other and one != home and other != home }
  }
}

pub fn Coverage.is_enough(self) -> Bool {
  @copies >= wanted_copies and @locations >= wanted_locations
}

expect Coverage.of(["salta", "home", "jujuy"], "home").is_enough()
expect not Coverage.of(["salta", "home", "salta"], "home").is_enough()
expect not Coverage.of(["salta", "jujuy"], "home").is_enough()
