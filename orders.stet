// Works out which of a job's serials goes at each position of each sheet.

// How serials run through a job's sheets.
pub type Order =
  | across                // along each sheet, and then on to the next
  | cut_and_stack(Books)  // down through the sheets, and then on to the next position

// The books that a stack is stapled into. No book is split between two stacks.
pub data Books { size: BookSize = 1 }
pub type BookSize = u64 where it >= 1

// Where a serial is printed.
pub data Place { sheet: u64, position: Size }

pub type PositionCount = Size where it >= 1

// A job's serials and their order, with nothing about how they look.
pub type Plan {
  pub readonly first: u64,
  pub readonly count: u64,
  pub readonly order: Order,
  pub readonly position_count: PositionCount,
  pub readonly sheet_count: u64,
}

// Returns none if the last serial would pass 64 bits.
pub fn Plan.of(first: u64, count: u64, order: Order, position_count: PositionCount) -> Plan? {
  if count > 0 and count - 1 > u64.max_value() - first { return none }

  fewest = count.ceil_div(u64(position_count))
  sheet_count = match order {
    :across => fewest
    :cut_and_stack(books) => {
      // Rounding up to whole books can pass 64 bits.
      depth = i128(fewest) + i128((books.size - fewest % books.size) % books.size)
      u64(min(depth, i128(count)))
    }
  }

  Plan { first, count, order, position_count, sheet_count }
}

// Returns none if the position is blank on that sheet.
pub inline fn Plan.serial_at(self, sheet: u64, position: Size) -> u64? {
  // The count of sheets does for the stacks' depth. They differ only if the first stack holds every
  // serial, and then either leaves the others blank.
  index = match @order {
    :across => i128(sheet) * @position_count + position
    :cut_and_stack(_) => i128(position) * @sheet_count + sheet
  }

  if index < @count { @first + u64(index) } else { none }
}

// Returns the largest serial that a position gets, or none if it's blank on every sheet.
pub fn Plan.largest_at(self, position: Size) -> u64? {
  if @count == 0 { return none }
  smallest = try @serial_at(0, position)
  later = @count - 1 - (smallest - @first)
  match @order {
    :across => smallest + later.round_down(u64(@position_count))
    :cut_and_stack(_) => smallest + min(later, @sheet_count - 1)
  }
}

// Returns none if the serial isn't one of the plan's.
pub fn Plan.find(self, serial: u64) -> Place? {
  if serial < @first or serial - @first >= @count { return none }
  index = serial - @first
  (sheet, position) = match @order {
    :across => (index / u64(@position_count), index % u64(@position_count))
    :cut_and_stack(_) => (index % @sheet_count, index / @sheet_count)
  }

  Place { sheet, position: Int(position) }
}
