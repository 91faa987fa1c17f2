// Works out which of a job's serials goes at each position of each sheet.

// How serials run through a job's sheets.
pub type Order =
  | across                // along each sheet, and then on to the next
  | cut_and_stack(Books)  // down through the sheets, and then on to the next position

// The books that a stack is stapled into. No book is split between two stacks.
pub data Books { size: BookSize = 1 }
pub type BookSize = u64 where it >= 1

// Where a serial is printed.
pub data Place { sheet: u64, position: Size }

pub type PositionCount = Size where it >= 1

// A job's serials and their order, with nothing about how they look.
pub type Plan {
  pub readonly first: u64,
  pub readonly count: u64,
  pub readonly order: Order,
  pub readonly position_count: PositionCount,
  pub readonly sheet_count: u64,
}
  claim @first + @count - 1 <= u64.max_value()
  claim @sheet_count == min(depth(@count, @order, @position_count), @count)

// Returns none if the last serial would pass 64 bits.
pub fn Plan.of(first: u64, count: u64, order: Order, position_count: PositionCount) -> Plan? {
  claim (result is none) == (first + count - 1 > u64.max_value())
  claim if result is some(plan) {
    plan.first == first
      and plan.count == count
      and plan.order == order
      and plan.position_count == position_count
  }

  if count > 0 and count - 1 > u64.max_value() - first { return none }

  fewest = count.ceil_div(u64(position_count))
  sheet_count = match order {
    :across => fewest
    :cut_and_stack(books) => {
      // Rounding up to whole books can pass 64 bits.
      deepened = i128(fewest) + i128((books.size - fewest % books.size) % books.size)
      u64(min(deepened, i128(count)))
    }
  }

  Plan { first, count, order, position_count, sheet_count }
}

// Returns none if the position is a spare on that sheet.
pub inline fn Plan.serial_at(self, sheet: u64, position: Size) -> u64? {
  claim (result is not none) == @has(@due_at(sheet, position))
  claim if result is some(serial) { serial == @due_at(sheet, position) }

  // The count of sheets does for the stacks' depth. They differ only if the first stack holds every
  // serial, and then either makes spares of the others.
  index = match @order {
    :across => i128(sheet) * @position_count + position
    :cut_and_stack(_) => i128(position) * @sheet_count + sheet
  }

  if index < @count { @first + u64(index) } else { none }
}

// Returns the largest serial that a position gets, or none if it's a spare on every sheet.
pub fn Plan.largest_at(self, position: Size) -> u64? {
  claim if result is some(largest) {
    @has(largest) and any sheet in 0..@sheet_count { @due_at(sheet, position) == largest }
  }

  claim every sheet in 0..@sheet_count {
    if @has(@due_at(sheet, position)) {
      result is some(largest) and @due_at(sheet, position) <= largest
    }
  }

  smallest = try @serial_at(0, position)
  later = @count - 1 - (smallest - @first)
  last_sheet = match @order {
    :across => later / u64(@position_count)
    :cut_and_stack(_) => min(later, @sheet_count - 1)
  }

  @serial_at(last_sheet, position)
}

// Whether a position is a spare on any sheet. Its serials only grow, so the last sheet tells.
pub fn Plan.is_ever_spare(self, position: Size) -> Bool {
  claim result == any sheet in 0..@sheet_count { not @has(@due_at(sheet, position)) }

  @sheet_count > 0 and @serial_at(@sheet_count - 1, position) is none
}

// Returns none if the serial isn't one of the plan's.
pub fn Plan.find(self, serial: u64) -> Place? {
  claim (result is not none) == @has(serial)
  claim if result is some(Place { sheet, position }) {
    sheet < @sheet_count and position < @position_count and @due_at(sheet, position) == serial
  }

  if serial < @first or serial - @first >= @count { return none }
  index = serial - @first
  (sheet, position) = match @order {
    :across => (index / u64(@position_count), index % u64(@position_count))
    :cut_and_stack(_) => (index % @sheet_count, index / @sheet_count)
  }

  Place { sheet, position: Int(position) }
}

// The rest of this file is for the claims above and their proofs, and is never built.

// Whether a number is one of the plan's serials.
pub spec fn Plan.has(self, number: Int) -> Bool { @first <= number < @first + @count }

// The number that the order gives a position. It's a spare if that's past the last serial.
pub spec fn Plan.due_at(self, sheet: Int, position: Int) -> Int {
  match @order {
    :across => @first + sheet * @position_count + position
    :cut_and_stack(_) => @first + position * depth(@count, @order, @position_count) + sheet
  }
}

// The fewest sheets that have room for every serial, in whole books.
spec fn depth(count: u64, order: Order, position_count: PositionCount) -> Int {
  spec book = book_size(order)
  claim result >= 0, result % book == 0
  claim (result - book) * position_count < count <= result * position_count

  fewest = (count + position_count - 1) / position_count
  (fewest + book_size(order) - 1) / book_size(order) * book_size(order)
}

spec fn book_size(order: Order) -> Int {
  if order is :cut_and_stack(books) { books.size } else { 1 }
}

// Two holders must never have the same number, so no two places get one serial.
pub proof fn no_serial_is_repeated(plan: Plan, a: Place, b: Place) {
  require a.sheet < plan.sheet_count, a.position < plan.position_count
  require b.sheet < plan.sheet_count, b.position < plan.position_count
  require a != b
  claim plan.due_at(a.sheet, a.position) != plan.due_at(b.sheet, b.position)
}

// A book with a gap in it can't be sold. In a book, each serial lies right under the one before.
pub proof fn no_book_is_split(plan: Plan, books: Books, serial: u64, next: u64) {
  require plan.order == :cut_and_stack(books), plan.has(serial), plan.has(next)
  require next == serial + 1, (next - plan.first) % books.size != 0
  claim plan.find(serial) is some(above)
    and plan.find(next) is some(below)
    and below.position == above.position
    and below.sheet == above.sheet + 1
}

// No paper is wasted on a sheet that has no ticket.
pub proof fn no_sheet_is_empty(plan: Plan, sheet: u64) {
  require sheet < plan.sheet_count
  claim plan.serial_at(sheet, 0) is not none
}
