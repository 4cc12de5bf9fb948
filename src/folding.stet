// Turns a show's rows into the lines of its page or sheet. For a short table, it folds each deep
// bus into the listed bus that it goes through.
import ./headroom { Reading, Row, Status }
import ./rig { BandSet, Channel, Setting }

// How deep a short table goes, counting the master.
pub type Depth = Int where 1 <= it <= rig.max_depth

// A listed bus, and those that are folded into it. A line may have headroom and still clip, so it
// holds no Reading, whose status would be that of the listed bus alone.
pub data Line {
  // These are the listed bus's own, as in its Row.
  name: Text,
  above: List<Text>,
  trim: Setting,
  channels: List<Channel>,
  level: Int?,
  headroom: Int?,
  set: Text?,

  // These cover the folded buses too.
  status: Status,
  clips_in: List<Text>,
  folded_count: Int,
}

// Returns what follows the bus's name in its line, as in "Drums (+4)".
pub fn Line.suffix(self) -> Text {
  if @folded_count == 0 { "" } else { " (+{@folded_count})" }
}

fn is_listed(row: Row, depth: Depth) -> Bool { row.above.size < depth }

// True if the line has the row's own numbers, channels, place and worst set.
spec fn has_numbers_of(line: Line, row: Row) -> Bool {
  line.trim == row.trim
    and line.level == row.reading.level
    and line.headroom == row.reading.headroom
    and line.channels == row.channels
    and line.above == row.above
    and line.set == row.set
}

// Returns the row at `at`, and those that follow it until the next one that's listed.
spec fn covered_by(rows: [Row], at: Int, depth: Int) -> [Row] {
  if not (0 <= at < rows.size) { return [] }
  folded = rows[at + 1..].find_where(row => row.above.size < depth) else return rows[at..]
  rows[at..at + 1 + folded]
}

spec fn any_clips(rows: [Row]) -> Bool {
  any row in rows { row.reading.status == :clips }
}

spec fn shows_a_clip(lines: [Line]) -> Bool {
  any line in lines { line.status == :clips }
}

// True if the line is the first of these rows, except that it clips if any of them does.
spec fn stands_for(line: Line, covered: [Row]) -> Bool {
  listed = covered.first() else return false
  has_numbers_of(line, listed)
    and line.status == if any_clips(covered) { :clips } else { listed.reading.status }
}

spec fn listed_count(rows: [Row], depth: Int) -> Int { rows.count(row => row.above.size < depth) }

// True if there's a line for each listed row, in order.
spec fn are_lines_of(lines: [Line], rows: [Row], depth: Int) -> Bool {
  lines.size == listed_count(rows, depth) and every at in 0..rows.size {
    if rows[at].above.size < depth {
      lines.get(listed_count(rows[..at], depth)) is some(line)
        and stands_for(line, covered_by(rows, at, depth))
    }
  }
}

// True if each row has a line that says just what it does, and has nothing folded into it.
spec fn are_full_lines_of(lines: [Line], rows: [Row]) -> Bool {
  lines.size == rows.size and every at in 0..rows.size {
    has_numbers_of(lines[at], rows[at])
      and lines[at].name == rows[at].name
      and lines[at].status == rows[at].reading.status
      and lines[at].clips_in == rows[at].clips_in
      and lines[at].folded_count == 0
  }
}

// With no depth, this returns the full table.
pub fn fold(take rows: List<Row>, depth: Depth?, sets: [BandSet]) -> List<Line> {
  claim match depth {
    some(deepest) => are_lines_of(result, old rows, deepest)
    none => are_full_lines_of(result, old rows)
  }

  // However short the table is, it shows a clip if the full one does. The master is always listed.
  claim if (old rows).first() is some(master) and master.above.size == 0 {
    shows_a_clip(result) == any_clips(old rows)
  }

  deepest = depth else return full_lines(rows)
  var lines = List<Line>()
  spec var done = 0  // The lines so far stand for this many rows.
  for at, row in rows {
    invariant 0 <= done <= rows.size and every i in at..done { not is_listed(rows[i], deepest) }
    invariant if rows.size > 0 and is_listed(rows[0], deepest) {
      at <= done
        and (done == rows.size or is_listed(rows[done], deepest))
        and shows_a_clip(lines) == any_clips(rows[..done])
    }

    if not is_listed(row, deepest) { continue }
    end = fold_end(rows, at, deepest)
    lines.push(line_for(rows[at..end], sets))
    spec done = end
  }

  lines
}

fn full_lines(take rows: List<Row>) -> List<Line> {
  claim are_full_lines_of(result, old rows)

  var lines = List<Line>()
  lines.reserve(rows.size)
  for row in take rows { lines.push(unfolded(row)) }

  lines
}

// Each bus's row is followed by those inside it, so its line covers all up to the next listed one.
fn fold_end(rows: [Row], at: Size, depth: Depth) -> Size {
  at + 1 + (rows[at + 1..].find_where(row => is_listed(row, depth)) else return rows.size)
}

// Returns the line that stands for all of these rows, of which the first is the listed one. It has
// that bus's numbers, but it clips wherever any of them does, or it would show that one as safe.
fn line_for(covered: [Row], sets: [BandSet]) -> Line {
  proved require covered.size > 0
  claim stands_for(result, covered)

  listed = unfolded(covered[0])
  if covered.size == 1 { return listed }
  clips = covered.any(row => row.reading.status is :clips)
  Line {
    ..listed,
    status: if clips { :clips } else { listed.status },
    clips_in: sets
      .filter(set => covered.any(row => row.clips_in.has(set.name)))
      .map(set => set.name),
    folded_count: covered.size - 1,
  }
}

// Returns the line of a bus that has nothing folded into it.
fn unfolded(take row: Row) -> Line {
  Row { name, above, trim, channels, reading, set, clips_in } = take row
  Reading { level, headroom, status } = reading
  Line { name, above, trim, channels, level, headroom, set, status, clips_in, folded_count: 0 }
}
