import random
import shading { vec2 }
import ./edits { draft_of, draw_step }
import ./map/layouts { Layout }
import ./map/samples { random_place, random_stroke, small_grid }

test "undoing a line across Eddies makes whole the two guideways that it cut" {
  var draft = draft_of(Layout.eddies.build())
  eddies = copy draft.plan
  expect eddies.guideways.size == 330 and not draft.can_undo() and not draft.can_redo()

  expect draw_step(edit draft, [vec2(-500, -100), vec2(500, 150)])
  crossed = copy draft.plan
  expect crossed.guideways.size == 336
  expect eddies.guideways.difference(crossed.guideways).size == 2

  expect draft.undo() and draft.plan == eddies
  expect draft.redo() and draft.plan == crossed
}

test "a drag of the eraser is one step, and a stroke that changes nothing is none" {
  var draft = Draft(Plan())
  for line in small_grid() { expect draw_step(edit draft, line) }
  grid = copy draft.plan
  expect grid.guideways.size == 70

  for line in small_grid() { draft.erase(line, 16) }
  expect draft.end_step() and draft.plan == Plan()

  expect not draw_step(edit draft, [vec2(10, 10)])
  draft.erase([vec2(0, 0), vec2(100, 100)], 16)
  expect not draft.end_step()
  expect draft.undo() and draft.plan == grid

  for _ in 0..10 { expect draft.undo() }
  expect draft.plan == Plan() and not draft.can_undo()
  for _ in 0..3 { expect draft.redo() }

  // Going over a line again builds nothing, so there's still something to redo.
  expect not draw_step(edit draft, small_grid()[0]) and draft.can_redo()
  expect draw_step(edit draft, [vec2(0, 500), vec2(200, 500)]) and not draft.can_redo()
}

test "the last 100 steps are kept" {
  var draft = Draft(Plan())
  for k in 0..105 {
    start = vec2(F32(k % 10 * 200 - 1000), F32(k / 10 * 100))
    draw_step(edit draft, [start, start + vec2(100, 0)])
  }

  for _ in 0..100 { expect draft.undo() }
  expect not draft.undo() and draft.plan.guideways.size == 5
}

test "an undo in the middle of a drag takes back the drag so far" {
  var draft = Draft(Plan())
  for line in small_grid() { draw_step(edit draft, line) }
  draft.erase(small_grid()[0], 16)
  expect draft.undo() and draft.plan.guideways.size == 70

  // The rest of the drag starts from the whole grid.
  draft.erase([vec2(100, 0)], 16)
  expect draft.end_step() and draft.plan.guideways.size == 69
}

type Move = draw | erase | undo | redo

test "Undo and Redo move along a plain list of the plans that there have been" (
  moves: [Move; 30],
  seed: u32,
) {
  set_time_limit(120s)
  var draft = Draft(Plan()), rng = random.new(seed), plans: List<Plan> = [Plan()], place = 0
  for move in moves {
    match move {
      :draw => draft.draw(random_stroke(edit rng))
      :erase => for _ in 0..3 { draft.erase([random_place(edit rng)], 60) }
      :undo => {
        expect draft.undo() == (place > 0)
        place = max(place - 1, 0)
      }
      :redo => {
        expect draft.redo() == (place < plans.size - 1)
        place = min(place + 1, plans.size - 1)
      }
    }

    if move is :draw | :erase and draft.plan != plans[place] {
      plans = plans[..=place] + [draft.plan]
      place += 1
    }

    draft.end_step()
    expect draft.plan == plans[place]
    expect draft.can_undo() == (place > 0) and draft.can_redo() == (place < plans.size - 1)
  }
}
