// Cutting a long list into pages.

const page_size = 20

// Page `number` of `count` has the list's rows in `start..end`.
pub data Page { number: Size, count: Size, start: Size, end: Size }

// The nearest page to the one that's wanted. An empty list has one page.
pub fn nearest(wanted: Int, total: Size) -> Page {
  count = max(1, total.ceil_div(page_size))
  number = wanted.clamp(1, count)
  Page { number, count, start: (number - 1) * page_size, end: min(number * page_size, total) }
}
