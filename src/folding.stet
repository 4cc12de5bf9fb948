// Shortens a show's table, by folding each deep bus into the listed bus that it goes through.
import ./headroom { Reading, Row }
import ./rig { BandSet }

// The master is at depth 1, and the buses that feed it are at 2.
pub type Depth = Int where 1 <= it <= 16

fn is_listed(row: Row, depth: Depth) -> Bool { row.above.size < depth }

// With no depth, this returns the full table.
pub fn fold(take rows: List<Row>, depth: Depth?, sets: [BandSet]) -> List<Row> {
  deepest = depth else return rows
  var lines = List<Row>()
  for at, row in rows {
    if is_listed(row, deepest) {
      lines.push(line_for(rows[at..fold_end(rows, at, deepest)], sets))
    }
  }

  lines
}

// Each bus's row is followed by those inside it, so its line covers all up to the next listed one.
fn fold_end(rows: [Row], at: Size, depth: Depth) -> Size {
  at + 1 + (rows[at + 1..].find_where(row => is_listed(row, depth)) else return rows.size)
}

// Returns the line that stands for all of these rows, of which the first is the listed one. It has
// that bus's numbers, but it clips wherever any of them does, or it would show that one as safe.
fn line_for(covered: [Row], sets: [BandSet]) -> Row {
  listed = covered[0]
  if covered.size == 1 { return listed }
  any_clips = covered.any(row => row.reading.status is :clips)
  Row {
    ..listed,
    name: "{listed.name} (+{covered.size - 1})",
    reading: if any_clips { Reading { ..listed.reading, status: :clips } } else { listed.reading },
    clips_in: sets
      .filter(set => covered.any(row => row.clips_in.has(set.name)))
      .map(set => set.name),
  }
}
