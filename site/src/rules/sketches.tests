// Short ways for tests to write their data.
import ./dial { Band, Dial }

// Reads a dial from the initial of each hour's band.
pub fn dial_of(initials: Str) -> Dial {
  bands =
    initials.bytes.filter_map(initial => Band.all.first_where(band => band.name[0] == initial))
  Dial { bands }
}
