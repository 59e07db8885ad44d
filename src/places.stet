// A stretch doesn't know where it is. In a list, that's given by the counts of those before it.
import ./stretch { Stretch }

pub data Placed { start: Size, stretch: Stretch }

pub fn Placed.count(self) -> Size { @stretch.count() }

pub fn Placed.end(self) -> Size { @start + @count() }

// Returns where each stretch starts.
pub fn starts(stretches: [Stretch]) -> List<Size> {
  var positions = List<Size>(), at = 0
  for found in stretches {
    positions.push(at)
    at += found.count()
  }

  positions
}

// Returns which of the stretches holds the term at `at`, and where that one starts.
pub fn holder_of(at: Size, stretches: [Stretch]) -> (Size, Size) {
  positions = starts(stretches)
  index = positions.find_last_where(start => start <= at) else panic("the first starts at 0")
  (index, positions[index])
}

// Returns the stretches that hold the terms from `at` on.
pub fn from(at: Size, stretches: [Stretch]) -> [Stretch] {
  if at == 0 { stretches } else { stretches[holder_of(at, stretches).0..] }
}
