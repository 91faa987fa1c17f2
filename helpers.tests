// What several files of tests use. These call the package, so they stay out of plain.tests.
import ./formats { Format }
import ./orders { BookSize, Books, Order }
import ./plain
import ./texts { Groups }

pub const largest = u64.max_value()

pub fn books_of(size: BookSize) -> Order { :cut_and_stack(Books { size }) }

// The order that `plain.sheets` deals in. A `book_size` of 0 means across.
pub fn order_of(book_size: Size) -> Order {
  if book_size == 0 { :across } else { books_of(u64(book_size)) }
}

pub fn format_of(style: plain.Style) -> Format {
  Format(
    min_digits: style.min_digits,
    groups: if style.group_size == 0 {
      none
    } else {
      Groups { size: style.group_size, separator: style.separator }
    },
    fill: style.fill,
    align: if style.is_left_aligned { :left } else { :right },
  )
}
