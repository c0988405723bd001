// Shares the window's rows between the page, the messages below it, the hints and the totals.

// How many rows each part of the screen takes if it's shown in full.
pub data Needs {
  // What's always there, with the first row of the page.
  fixed: Int,
  // More rows for the page, which come before any hints or totals.
  page: Int = 0,
  messages: List<Size>,
  page_hints: Int,
  outline_hints: Int = 0,
  totals: Int = 0,
}

// What there's room for. The page gets the rows that are left.
pub data Room {
  message_rows: List<Size>,
  has_page_hints: Bool,
  has_outline_hints: Bool,
  has_totals: Bool,
}

// A part may have its segment's title and its looking time above it.
const rows_above_a_part = 2

pub fn share(rows: Size, needs: Needs) -> Room {
  // Each message gets its first row. The later ones are usually short, so they're finished first.
  var message_rows: List<Size> = List.filled(needs.messages.size, 1)
  var spare = rows - needs.fixed - needs.messages.size
  for index, needed in reverse needs.messages {
    while message_rows[index] < needed and spare > 0 {
      message_rows[index] += 1
      spare -= 1
    }
  }

  // If anything has to go, enough goes to show which segment is selected.
  fits_all = spare >= needs.page + needs.page_hints + needs.outline_hints + needs.totals
  spare -= if fits_all { needs.page } else { max(needs.page, rows_above_a_part) }

  has_page_hints = take_rows(edit spare, needs.page_hints)
  has_outline_hints = take_rows(edit spare, needs.outline_hints)
  has_totals = take_rows(edit spare, needs.totals)
  Room { message_rows, has_page_hints, has_outline_hints, has_totals }
}

fn take_rows(edit spare: Int, needed: Int) -> Bool {
  if needed > spare { return false }
  spare -= needed
  true
}
