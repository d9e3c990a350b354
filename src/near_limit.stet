// Suggests a near limit that's just short of the nearest visible point.
part proofs/near_limit

import ./camera { Lens, Vector, View }
import ./clipping
import ./depth { Format }
import ./journey { Journey, Shot }
import ./lanes
import ./limit { Limit }
import ./question
import ./report
import ./scene { Pair, Scene }
import ./search
import ./span { Index, Tile }
import ./survey
import ./tally { Survey }

// A surface may come a little nearer between frames, and a second surface between its samples.
const tenths_kept = 9.0

// Takes the margin off, and rounds down to two significant digits, so that the limit is easy to
// type. The product is exact, and the rest is done in decimal, since 6.3 / 0.1 is below 63 in
// floats.
fn short_of(distance: F32) -> Limit {
  tenths = (F64(distance) * tenths_kept).decimal_digits() else panic("a visible distance is finite")
  var digits = tenths.0, exponent = tenths.1 - 1
  while digits >= 100 { (digits, exponent) = (digits / 10, exponent + 1) }
  Limit(F64.from_decimal(digits, exponent))
}

// Returns none if there's no room to raise the limit.
fn raised_limit(near: Limit, nearest: F32) -> Limit? {
  claim if result is some(limit) { near.rounded < limit.rounded < nearest }

  limit = short_of(nearest)
  if not (limit.rounded < nearest) { panic("rounding down went up") }
  if limit.rounded > near.rounded { limit } else { none }
}

// Changing the near limit changes the camera's matrix. But it can't move a point out of view,
// however the floats round, unless the new limit is beyond that point.
pub proof fn a_point_stays_visible(point: Vector, view: View, lens: Lens, limit: Limit) {
  spec raised = Lens { ..lens, near: limit }
  spec before = Journey.of(point, view.matrix(lens), lens)
  claim if before.place(lens) is :in_view and limit.rounded <= before.distance {
    Journey.of(point, view.matrix(raised), raised).place(raised) is :in_view
  }
}

// Whether each of a sample's points that's in view in one shot is in view in the other.
spec fn stays_visible(before: Shot, after: Shot, column: Index, row: Index) -> Bool {
  (was, now) = (before.sample(column, row), after.sample(column, row))
  (was.first.place(before.lens) is not :in_view or now.first.place(after.lens) is :in_view)
    and (was.second.place(before.lens) is not :in_view or now.second.place(after.lens) is :in_view)
}

spec fn all_stay_visible(before: Shot, after: Shot) -> Bool {
  every column in 0..before.grid.columns, row in 0..before.grid.rows {
    stays_visible(before, after, column, row)
  }
}

// Whether each sampled point that's visible is still visible with this near limit.
spec fn hides_nothing(scene: Scene, limit: Limit) -> Bool {
  every pair in scene.pairs, frame in 0..scene.frames {
    if scene.shot(pair, frame) returns before
        and scene.with_near(limit).shot(pair, frame) returns after {
      all_stay_visible(before, after)
    }
  }
}

// Whether this near limit is short of all that's in view of each first surface, in every frame and
// at every stop. It can't be equal, since the distance may have been rounded up.
spec fn cuts_nothing(scene: Scene, limit: Limit) -> Bool {
  every pair in scene.pairs, frame in 0..scene.frames {
    if scene.shot(pair, frame) returns shot and clipping.nearest(shot) returns distance {
      limit.rounded < distance
    }
  }
    and every pair in scene.pairs, stop in scene.path {
      if scene.shot_at(pair, stop) returns shot and clipping.nearest(shot) returns distance {
        limit.rounded < distance
      }
    }
}

fn survey_all(scene: Scene) -> Survey {
  var all = Survey {}
  for found in survey.of_scene(scene, question.everything) { all = all.plus(found) }
  all
}

// How far ahead the nearest visible point is. The survey's rests on margins that are only tested,
// so it's taken as a guess.
fn nearest_visible(scene: Scene, surveyed: Survey) -> F32 {
  claim search.is_spared(scene, result)
  claim every limit: Limit {
    if limit.rounded < result { cuts_nothing(scene, limit) }
  }

  search.in_scene(scene, lanes.lesser(surveyed.nearest, clipping.nearest_in(scene)))
}

fn flickering(found: Survey) -> Int { found.tallies.sum(tally => tally.flickering()) }

// A raised limit, and what a scene looks like before and after.
data Trial { limit: Limit, before: Survey, after: Survey }

fn Trial.of(scene: Scene, before: Survey, limit: Limit) -> Trial {
  // Raising the limit can't bring a point into view, so an equal count means that none was lost.
  after = survey_all(scene.with_near(limit))
  if after.visible_points != before.visible_points { panic("the new near limit hides a sample") }
  Trial { limit, before, after }
}

fn Trial.helps(self) -> Bool { flickering(@after) < flickering(@before) }

// An obstacle is how near another pair comes.
type Advice =
  | nothing_visible
  | no_room(nearest: F32)
  | tried(Trial)
  | held_back(trial: Trial, obstacle: F32)  // to a lower limit than the pair would get alone
  | blocked(obstacle: F32)                  // though the pair alone has room

// With a pair, the answer is about that alone, but the limit is still the whole scene's.
fn advise(scene: Scene, only: Pair? = none) -> Advice {
  claim if result is :tried(trial) {
    (only is not none or search.is_spared(scene, trial.before.nearest))
      and hides_nothing(scene, trial.limit)
      and cuts_nothing(scene, trial.limit)
  }

  claim if result is :held_back(trial, obstacle) {
    only is not none
      and search.is_spared(scene, obstacle)
      and hides_nothing(scene, trial.limit)
      and cuts_nothing(scene, trial.limit)
  }

  subject = if only is some(pair) { Scene { ..scene, pairs: [pair] } } else { scene }
  surveyed = survey_all(subject)
  if surveyed.visible_points == 0 { return :nothing_visible }

  before = Survey { ..surveyed, nearest: nearest_visible(subject, surveyed) }
  own_limit = raised_limit(scene.lens.near, before.nearest) else return :no_room(before.nearest)

  nearest = if only is none { before.nearest } else { nearest_visible(scene, survey_all(scene)) }
  limit = raised_limit(scene.lens.near, nearest) else return :blocked(nearest)
  proof a_scene_stays_visible(scene, nearest, limit)
  trial = Trial.of(subject, before, limit)
  if limit.rounded < own_limit.rounded { :held_back(trial, nearest) } else { :tried(trial) }
}

fn held_back_by(obstacle: F32) -> Text {
  "The limit is held back by another pair, which is only {obstacle} ahead.\n"
}

// The one place where a limit is suggested.
fn suggestion(limit: Limit) -> Text { "Suggested near limit: {limit}" }

fn Trial.text(self, near: Limit, remark: Str = "") -> Text {
  var rows: List<List<Text>> = [["tied or reversed", "near {near}", "", "near {@limit}", ""]]
  for format in Format.all {
    (before, after) = (@before.tally(format), @after.tally(format))
    rows.push([
      format.label,
      before.flickering().with_commas(),
      report.flicker_share(before),
      after.flickering().with_commas(),
      report.flicker_share(after),
    ])
  }

  conclusion = if @helps() {
    suggestion(@limit)
  } else {
    "Keep the near limit at {near}. Raising it doesn't reduce the flicker."
  }

  """
    The nearest visible point is {@before.nearest} ahead of the camera.
    With near {@limit}, all {@after.visible_points.with_commas()} visible points stay visible.
    {remark}
    {report.number_table(rows)}
    {conclusion}

    """
}

pub fn text(scene: Scene, only: Pair? = none) -> Text {
  claim before suggestion(limit) { hides_nothing(scene, limit) and cuts_nothing(scene, limit) }

  // The same goes for a limit that's only shown.
  claim before Trial.text(trial, _, _) {
    hides_nothing(scene, trial.limit) and cuts_nothing(scene, trial.limit)
  }

  near = scene.lens.near
  match advise(scene, only) {
    :nothing_visible => "No sample is visible, so there's no near limit to suggest.\n"
    :no_room(nearest) => "Keep the near limit at {near}. A visible point is only {nearest} ahead.\n"
    :tried(trial) => trial.text(near)
    :held_back(trial, obstacle) => trial.text(near, held_back_by(obstacle))
    :blocked(obstacle) => "Keep the near limit at {near}. {held_back_by(obstacle)}"
  }
}
