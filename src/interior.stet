// The SIMD pipeline for a tile that's wholly in view, with the same surface in front throughout. It
// needs no clipping or clamping, and does once what a whole row or column shares.
import masks
import vectors { vec3 }
import ./bounds { Stray }
import ./edge_on
import ./journey { Shot }
import ./lanes { doubles, floats, width }
import ./partners { Partners }
import ./strips { Side, Strips, max_lines }
import ./surfaces { Grid }
import ./tally { Survey }
import ./upright { Layout }
import ./vector { Positions, Spots }
import ./verdicts { Verdicts, batch_slots }

// Returns what 16 columns or rows add to their spots. The corner and the gap go with the rows.
inline fn shares(shot: Shot, side: Side, block: Int) -> Spots {
  (surfaces, edge, steps) = (shot.surfaces, side.edge(shot), side.steps(shot, block))
  (corner, gap, widening) = if side.is_rows {
    (surfaces.corner, surfaces.start_gap, surfaces.end_gap - surfaces.start_gap)
  } else {
    (vec3(0.0, 0.0, 0.0), 0.0, 0.0)
  }

  Spots {
    x: doubles(k => corner.x + edge.x * steps[k]),
    y: doubles(k => corner.y + edge.y * steps[k]),
    z: doubles(k => corner.z + edge.z * steps[k]),
    gap: doubles(k => gap + widening * steps[k]),
  }
}

inline fn spots(strip: Spots, lines: Spots, line: masks.Lane16) -> Spots {
  Spots {
    x: doubles(k => strip.x[k] + lines.x[line]),
    y: doubles(k => strip.y[k] + lines.y[line]),
    z: doubles(k => strip.z[k] + lines.z[line]),
    gap: doubles(k => strip.gap[k] + lines.gap[line]),
  }
}

// Reading a line's number as a float is quicker than converting it.
const line_numbers: [lanes.Floats; max_lines / width] = [
  floats(k => F32(k)),
  floats(k => F32(width + k)),
]

const origin = Positions { x: [0.0; width], y: [0.0; width], z: [0.0; width] }

// The pipeline for a surface at any angle.
simd fn sweep(edit tests: Verdicts, shot: Shot, tile: Strips, stray: Stray) {
  proved require tests.is_empty()
  claim tests.tested == tile.slots()

  // Partners has to be set up for each strip, which only pays if that has several columns.
  is_quick = tile.long.is_rows and 5 <= tile.lines() <= partners.max_steps
  lines: [Spots; max_lines / width] = [shares(shot, tile.short, 0), shares(shot, tile.short, 1)]
  (rows, asked) = (strips.matrix_rows(shot), tests.asked)
  var firsts = [origin; batch_slots], seconds = [origin; batch_slots]

  // Short loops let the processor get on with the next slot while a division is pending.
  tile.in_batches(edit tests, shot, (from, to, edit scratch) => {
    for strip in from..to {
      (lane_shares, start) = (shares(shot, tile.long, strip), (strip - from) * tile.lines())
      if is_quick {
        track = Partners(shot, spots(lane_shares, lines[0], 0), tile.short.edge(shot), stray)
        var sure: lanes.Mask = 0xffff
        for line in 0..tile.lines() {
          at = spots(lane_shares, lines[line / width], line % width)
          firsts[start + line] = Positions.of(at.x, at.y, at.z)
          seconds[start + line] = track.after(line_numbers[line / width][line % width], edit sure)
        }

        if sure == 0xffff { continue }
      }

      for line in 0..tile.lines() {
        at = spots(lane_shares, lines[line / width], line % width)
        pairs = vector.pair_up(shot, at, edge_on.no_slack)
        firsts[start + line] = pairs.first
        seconds[start + line] = pairs.second
      }
    }

    for slot in 0..(to - from) * tile.lines() {
      strips.divide(edit scratch, asked, slot, row => {
        (vector.measure(rows[row], firsts[slot]), vector.measure(rows[row], seconds[slot]))
      })
    }
  })
}

// Returns the sides that a tile shouldn't be cut below, to share its rows' and columns' work well.
pub fn best_shape(shot: Shot) -> Grid {
  if upright.has_straight_side(shot) {
    Grid { columns: 16, rows: 16 }
  } else {
    Grid { columns: 32, rows: 128 }
  }
}

// Adds a tile's answers to `found`. The points are only answered for a perspective lens.
pub simd fn add(
  edit found: Survey,
  edit tests: Verdicts,
  shot: Shot,
  tile: Strips,
  stray: Stray,
  is_first_in_front: Bool,
) {
  proved require tests.is_empty()
  claim found.adds(old found, old tests.asked, tile.size())

  tile.describe(edit tests, is_first_in_front)
  if Layout.of(shot, tile) is some(layout) {
    layout.sweep(edit tests, shot, tile)
  } else {
    sweep(edit tests, shot, tile, stray)
  }

  in_view = tests.add_to(edit found, tile.slots())
  if tests.asked.wants_points { found.visible_points += 2 * in_view }
}
