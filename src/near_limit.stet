// Suggests a near limit that's just short of the nearest visible point.
part proofs/near_limit

import ./camera { Lens, Vector, View }
import ./clipping
import ./depth { Format }
import ./journey { Journey, Shot }
import ./lanes
import ./limit { Limit }
import ./nearest_search
import ./question
import ./scene { Pair, Scene }
import ./span { Index, Tile }
import ./survey
import ./tally { Survey }
import ./wording

// A surface may come a little nearer between frames, and a second surface between its samples.
const tenths_kept = 9.0

// Takes the margin off, and rounds down to two significant digits, so that the limit is easy to
// type. The product is exact, and the rest is done in decimal, since 6.3 / 0.1 is below 63 in
// floats.
fn short_of(distance: F32) -> Limit {
  tenths = (F64(distance) * tenths_kept).decimal_digits() else panic("a visible distance is finite")
  var digits = tenths.0, exponent = tenths.1 - 1
  while digits >= 100 { (digits, exponent) = (digits / 10, exponent + 1) }
  Limit(F64.from_decimal(digits, exponent))
}

// Returns none if there's no room to raise the limit.
fn raised_limit(near: Limit, nearest: F32) -> Limit? {
  claim if result is some(limit) { near.rounded < limit.rounded < nearest }

  limit = short_of(nearest)
  if not (limit.rounded < nearest) { panic("rounding down went up") }
  if limit.rounded > near.rounded { limit } else { none }
}

// Changing the near limit changes the camera's matrix. But it can't move a point out of view,
// however the floats round, unless the new limit is beyond that point.
pub proof fn a_point_stays_visible(point: Vector, view: View, lens: Lens, limit: Limit) {
  spec raised = Lens { ..lens, near: limit }
  spec before = Journey.of(point, view.matrix(lens), lens)
  claim if before.place(lens) is :in_view and limit.rounded <= before.distance {
    Journey.of(point, view.matrix(raised), raised).place(raised) is :in_view
  }
}

// Whether each of a sample's points that's in view in one shot is in view in the other.
spec fn stays_visible(before: Shot, after: Shot, column: Index, row: Index) -> Bool {
  (was, now) = (before.sample(column, row), after.sample(column, row))
  (was.first.place(before.lens) is not :in_view or now.first.place(after.lens) is :in_view)
    and (was.second.place(before.lens) is not :in_view or now.second.place(after.lens) is :in_view)
}

spec fn all_stay_visible(before: Shot, after: Shot) -> Bool {
  every column in 0..before.grid.columns, row in 0..before.grid.rows {
    stays_visible(before, after, column, row)
  }
}

// Whether each sampled point that's visible is still visible with this near limit.
spec fn hides_nothing(scene: Scene, limit: Limit) -> Bool {
  every pair in scene.pairs, frame in 0..scene.frames {
    if scene.shot(pair, frame) returns before
        and scene.with_near(limit).shot(pair, frame) returns after {
      all_stay_visible(before, after)
    }
  }
}

// Whether this near limit is short of all that's in view of each first surface, in every frame and
// at every stop. It can't be equal, since the distance may have been rounded up.
spec fn cuts_nothing(scene: Scene, limit: Limit) -> Bool {
  every pair in scene.pairs, frame in 0..scene.frames {
    if scene.shot(pair, frame) returns shot and clipping.nearest(shot) returns distance {
      limit.rounded < distance
    }
  }
    and every pair in scene.pairs, stop in scene.path {
      if scene.shot_at(pair, stop) returns shot and clipping.nearest(shot) returns distance {
        limit.rounded < distance
      }
    }
}

// What `near` promises of every limit that it prints: nothing that was visible is lost.
spec fn is_safe(scene: Scene, limit: Limit) -> Bool {
  hides_nothing(scene, limit) and cuts_nothing(scene, limit)
}

fn survey_all(scene: Scene) -> Survey {
  var all = Survey {}
  for found in survey.of_scene(scene, question.everything) { all = all.plus(found) }
  all
}

// How far ahead a scene's nearest visible point is, and the higher limit that fits there, if any.
data Room { nearest: F32, limit: Limit? }

// The survey's nearest point rests on margins that are only tested, so it's taken as a guess.
fn Room.of(scene: Scene, surveyed: Survey) -> Room {
  claim nearest_search.is_spared(scene, result.nearest)
  claim every limit: Limit {
    if limit.rounded < result.nearest { cuts_nothing(scene, limit) }
  }

  claim if result.limit is some(limit) { is_safe(scene, limit) }

  nearest =
    nearest_search.in_scene(scene, lanes.lesser(surveyed.nearest, clipping.nearest_in(scene)))
  limit = raised_limit(scene.lens.near, nearest) else return Room { nearest, limit: none }
  proof a_scene_stays_visible(scene, nearest, limit)
  Room { nearest, limit }
}

// A limit to try, and what's in view with the present one. An obstacle is how near another pair
// comes, if that holds the limit below the one that a pair would get alone.
data Proposal { limit: Limit, before: Survey, obstacle: F32? = none }

type Advice =
  | nothing_visible
  | no_room(nearest: F32)
  | blocked(obstacle: F32)  // by another pair, though this one has room
  | raise(Proposal)

fn advise(scene: Scene) -> Advice {
  claim if result is :raise(proposal) {
    is_safe(scene, proposal.limit)
      and nearest_search.is_spared(scene, proposal.before.nearest)
      and proposal.obstacle is none
  }

  surveyed = survey_all(scene)
  if surveyed.visible_points == 0 { return :nothing_visible }
  room = Room.of(scene, surveyed)
  limit = room.limit else return :no_room(room.nearest)
  :raise(Proposal { limit, before: Survey { ..surveyed, nearest: room.nearest } })
}

// Takes the advice for one pair alone. A scene has just one limit, so this puts in the scene's.
fn Advice.within(self, scene: Scene) -> Advice {
  claim if result is :raise(proposal) { is_safe(scene, proposal.limit) }
  claim if result is :raise(Proposal { obstacle: some(obstacle), .. }) {
    nearest_search.is_spared(scene, obstacle)
  }

  :raise(alone) = self else return self
  room = Room.of(scene, survey_all(scene))
  limit = room.limit else return :blocked(room.nearest)
  obstacle: F32? = if limit.rounded < alone.limit.rounded { room.nearest } else { none }
  :raise(Proposal { limit, before: alone.before, obstacle })
}

fn Proposal.survey_after(self, subject: Scene) -> Survey {
  // Raising the limit can't bring a point into view, so an equal count means that none was lost.
  after = survey_all(subject.with_near(@limit))
  if after.visible_points != @before.visible_points { panic("the new near limit hides a sample") }
  after
}

fn flickering(found: Survey) -> Int { found.tallies.sum(tally => tally.flickering()) }

fn held_back_by(obstacle: F32) -> Text {
  "The limit is held back by another pair, which is only {obstacle} ahead.\n"
}

// The one place where a limit is suggested.
fn suggestion(limit: Limit) -> Text { "Suggested near limit: {limit}" }

fn Proposal.text(self, near: Limit, after: Survey) -> Text {
  var rows: List<List<Text>> = [["tied or reversed", "near {near}", "", "near {@limit}", ""]]
  for format in Format.all {
    (was, now) = (@before.tally(format), after.tally(format))
    rows.push([
      format.label,
      was.flickering().with_commas(),
      wording.flicker_share(was),
      now.flickering().with_commas(),
      wording.flicker_share(now),
    ])
  }

  remark = if @obstacle is some(obstacle) { held_back_by(obstacle) } else { "" }
  conclusion = if flickering(after) < flickering(@before) {
    suggestion(@limit)
  } else {
    "Keep the near limit at {near}. Raising it doesn't reduce the flicker."
  }

  """
    The nearest visible point is {@before.nearest} ahead of the camera.
    With near {@limit}, all {after.visible_points.with_commas()} visible points stay visible.
    {remark}
    {wording.number_table(rows)}
    {conclusion}

    """
}

// The subject has the pairs that were asked about.
fn Advice.text(self, subject: Scene) -> Text {
  near = subject.lens.near
  match self {
    :nothing_visible => "No sample is visible, so there's no near limit to suggest.\n"
    :no_room(nearest) => "Keep the near limit at {near}. A visible point is only {nearest} ahead.\n"
    :blocked(obstacle) => "Keep the near limit at {near}. {held_back_by(obstacle)}"
    :raise(proposal) => proposal.text(near, proposal.survey_after(subject))
  }
}

// With a pair, the numbers are that pair's alone, but the limit is still the whole scene's.
pub fn text(scene: Scene, only: Pair? = none) -> Text {
  claim before suggestion(limit) { is_safe(scene, limit) }

  // The same goes for a limit that's only shown.
  claim before Proposal.text(proposal, _, _) { is_safe(scene, proposal.limit) }

  pair = only else return advise(scene).text(scene)
  alone = Scene { ..scene, pairs: [pair] }
  advise(alone).within(scene).text(alone)
}
