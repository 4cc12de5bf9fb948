// Shortens a show's table, by folding each deep bus into the listed bus that it goes through.
import ./headroom { Reading, Row }
import ./rig { BandSet }

// The master is at depth 1, and the buses that feed it are at 2.
pub type Depth = Int where 1 <= it <= 16

fn is_listed(row: Row, depth: Depth) -> Bool { row.above.size < depth }

// True if the line has the row's own numbers, channels, place and worst set.
spec fn has_numbers_of(line: Row, row: Row) -> Bool {
  line.trim == row.trim
    and line.reading.level == row.reading.level
    and line.reading.headroom == row.reading.headroom
    and line.channels == row.channels
    and line.above == row.above
    and line.set == row.set
}

// Returns the row at `at`, and those that follow it until the next one that's listed.
spec fn covered_by(rows: [Row], at: Int, depth: Int) -> [Row] {
  if not (0 <= at < rows.size) { return [] }
  folded = rows[at + 1..].find_where(row => row.above.size < depth) else return rows[at..]
  rows[at..at + 1 + folded]
}

spec fn any_clips(rows: [Row]) -> Bool {
  any row in rows { row.reading.status == :clips }
}

// True if the line is the first of these rows, except that it clips if any of them does.
spec fn stands_for(line: Row, covered: [Row]) -> Bool {
  listed = covered.first() else return false
  has_numbers_of(line, listed)
    and line.reading.status == if any_clips(covered) { :clips } else { listed.reading.status }
}

spec fn listed_count(rows: [Row], depth: Int) -> Int { rows.count(row => row.above.size < depth) }

// True if there's a line for each listed row, in order.
spec fn are_lines_of(lines: [Row], rows: [Row], depth: Int) -> Bool {
  lines.size == listed_count(rows, depth) and every at in 0..rows.size {
    if rows[at].above.size < depth {
      lines.get(listed_count(rows[..at], depth)) is some(line)
        and stands_for(line, covered_by(rows, at, depth))
    }
  }
}

// With no depth, this returns the full table.
pub fn fold(take rows: List<Row>, depth: Depth?, sets: [BandSet]) -> List<Row> {
  claim match depth {
    some(deepest) => are_lines_of(result, old rows, deepest)
    none => identical(result, old rows)
  }

  // However short the table is, it shows a clip if the full one does. The master is always listed.
  claim if (old rows).first() is some(master) and master.above.size == 0 {
    any_clips(result) == any_clips(old rows)
  }

  deepest = depth else return rows
  var lines = List<Row>()
  spec var done = 0  // The lines so far stand for this many rows.
  for at, row in rows {
    invariant 0 <= done <= rows.size and every i in at..done { not is_listed(rows[i], deepest) }
    invariant if rows.size > 0 and is_listed(rows[0], deepest) {
      at <= done
        and (done == rows.size or is_listed(rows[done], deepest))
        and any_clips(lines) == any_clips(rows[..done])
    }

    if not is_listed(row, deepest) { continue }
    end = fold_end(rows, at, deepest)
    lines.push(line_for(rows[at..end], sets))
    spec done = end
  }

  lines
}

// Each bus's row is followed by those inside it, so its line covers all up to the next listed one.
fn fold_end(rows: [Row], at: Size, depth: Depth) -> Size {
  at + 1 + (rows[at + 1..].find_where(row => is_listed(row, depth)) else return rows.size)
}

// Returns the line that stands for all of these rows, of which the first is the listed one. It has
// that bus's numbers, but it clips wherever any of them does, or it would show that one as safe.
fn line_for(covered: [Row], sets: [BandSet]) -> Row {
  proved require covered.size > 0
  claim stands_for(result, covered)

  listed = covered[0]
  if covered.size == 1 { return listed }
  clips = covered.any(row => row.reading.status is :clips)
  Row {
    ..listed,
    folded: covered.size - 1,
    reading: if clips { Reading { ..listed.reading, status: :clips } } else { listed.reading },
    clips_in: sets
      .filter(set => covered.any(row => row.clips_in.has(set.name)))
      .map(set => set.name),
  }
}

// Returns what follows the bus's name in its line, as in "Drums (+4)".
pub fn suffix(line: Row) -> Text {
  if line.folded == 0 { "" } else { " (+{line.folded})" }
}
