import ./helpers { books_of, largest, order_of }
import ./plain

fn planned(first: u64, count: u64, order: Order, positions: PositionCount) -> Plan {
  Plan.of(first, count, order, positions) else panic("the serials pass 64 bits")
}

// A sheet's serials, with a dash for a spare.
fn Plan.shown(self, sheet: u64) -> Text {
  List
    .filled_by(@position_count, position => {
      if @serial_at(sheet, position) is some(serial) { "{serial}" } else { "-" }
    })
    .join(" ")
}

fn ten_on_four(order: Order) -> Text {
  plan = planned(1, 10, order, 4)
  List.filled_by(Int(plan.sheet_count), sheet => plan.shown(u64(sheet))).join(", ")
}

test "ten serials on four positions, in each order" {
  expect ten_on_four(:across) == "1 2 3 4, 5 6 7 8, 9 10 - -"
  expect ten_on_four(:cut_and_stack(Books {})) == "1 4 7 10, 2 5 8 -, 3 6 9 -"
  expect ten_on_four(books_of(5)) == "1 6 - -, 2 7 - -, 3 8 - -, 4 9 - -, 5 10 - -"
  expect ten_on_four(books_of(25)) == List.filled_by(10, i => "{i + 1} - - -").join(", ")
}

test "stacks are deepened to a whole number of books" {
  plan = planned(1, 10_000, books_of(25), 6)
  expect plan.sheet_count == 1675
  expect plan.shown(0) == "1 1676 3351 5026 6701 8376"
  expect plan.shown(1674) == "1675 3350 5025 6700 8375 -"
  expect plan.find(5000) == Place { sheet: 1649, position: 2 }
  expect plan.find(10_000) == Place { sheet: 1624, position: 5 }
  expect plan.find(each(0, 10_001)) is none
}

test "the last serial may be the largest value, and no more" {
  expect Plan.of(1, largest, :across, 1) is not none
  expect Plan.of(2, largest, :across, 1) is none
  expect Plan.of(largest, each(0, 1), :across, 1) is not none
  expect Plan.of(largest, 2, :across, 1) is none
}

test "a spare doesn't wrap around to an early serial" {
  expect planned(0, largest, :across, 7).shown(largest / 7) == "18446744073709551614 - - - - - -"
  expect planned(0, largest, books_of(1 << 63), 4).shown(0) == "0 9223372036854775808 - -"
  expect planned(0, largest, books_of(largest - 1), 3).shown(2) == "2 - -"
  expect planned(0, 3, books_of(largest), 3).shown(2) == "2 - -"
}

test "every small plan matches the plain version" {
  positions = each(1..=6)
  book_size = each(0, 1, 2, 3, 5, 7, 50)
  first: u64 = each(0, 95, largest - 39)
  for count in 0..=40 {
    plan = planned(first, u64(count), order_of(book_size), positions)
    sheets = plain.sheets(first, count, positions, book_size)
    expect plan.sheet_count == u64(sheets.size)
    expect plan.find(first -% 1) is none and plan.find(first +% u64(count)) is none
    for position in 0..positions {
      expect plan.largest_at(position) == sheets.filter_map(serials => serials[position]).max()
      expect plan.is_ever_spare(position) == sheets.any(serials => serials[position] is none)
      for sheet, serials in sheets {
        expect plan.serial_at(u64(sheet), position) == serials[position]
        if serials[position] is some(serial) {
          expect plan.find(serial) == Place { sheet: u64(sheet), position }
        }
      }
    }
  }
}
