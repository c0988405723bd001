// Shares the window's rows between the bands of the screen.

// What a band is for. In a crowded window, the spare rows go to these roles from the top down. So
// the totals are the first to give way, and "Not saved" is the last message to be cut. An extra is
// shown whole or not at all, and anything else is cut short.
pub table Role  | is_extra: Bool {
  frame         | false
  save_warning  | false
  notice        | false
  short_turns   | false
  verdict       | false
  body          | false
  common_hints  | true
  outline_hints | true
  totals        | true
}

// A band takes `full` rows if there's room. Unless it's an extra, it never has under `least`.
pub data Need { role: Role, least: Size, full: Size }

// A part may have its segment's title and its looking time above it.
const rows_above_a_part = 2

// Returns how many rows each band gets. The body also fills any that are left over.
pub fn share(rows: Size, needs: [Need]) -> List<Size> {
  if needs.sum(need => Int(need.full)) <= rows { return needs.map(need => need.full) }

  var shares: List<Size> = needs.map(need => if need.role.is_extra { 0 } else { need.least })
  for role in Role.all {
    for index, need in needs {
      if need.role != role { continue }
      available = shares[index] + max(rows - shares.sum(share => Int(share)), 0)
      wanted = need.wanted_when_crowded()
      if wanted <= available or not role.is_extra { shares[index] = min(wanted, available) }
    }
  }

  shares
}

// If anything has to go, enough goes for the body to show which segment is selected.
fn Need.wanted_when_crowded(self) -> Int {
  if @role is :body { max(@full, @least + rows_above_a_part) } else { @full }
}
