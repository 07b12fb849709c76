// The row numbers that are acceptable now. All the lines share one window, so a sensor that has
// gone silent can't hold up the tiles, or fill the memory with the other sensors' rows.

pub type Window {
  pub readonly max_lateness: u32,
  pub readonly max_skip: u32,
  // The number that would come next if none were skipped.
  pub readonly expected: Size,
  // A row before this number is lost, if it hasn't come.
  pub readonly cutoff: Size = 0,
}

pub fn Window.new(first_row: u32, max_lateness: u32, max_skip: u32) -> Window {
  Window { max_lateness, max_skip, expected: first_row }
}

pub fn Window.is_too_late(self, number: u32) -> Bool { number < @cutoff }

// Accepting a corrupt number from the far future would make every real row late.
pub fn Window.is_too_far_ahead(self, number: u32) -> Bool { number - @expected > @max_skip }

// Returns the window as it is once this row has been accepted.
pub fn Window.accepting(self, number: u32) -> Window {
  claim result.cutoff == max(@cutoff, number - @max_lateness)

  expected = max(@expected, Int(number) + 1)
  Window { ..self, expected, cutoff: max(@cutoff, Int(number) - @max_lateness) }
}

pub fn Window.skip_to(edit self, number: Size) { @expected = max(@expected, number) }

// Returns the window as it is once every row before this number is too late.
pub fn Window.closed_before(self, number: Size) -> Window {
  claim result.cutoff == max(@cutoff, number)

  Window { ..self, expected: max(@expected, number), cutoff: max(@cutoff, number) }
}
