// Where someone presses along a row, or down a column, says nothing about their aim.

import aim { Learner, Point, Rect, Settings, Target }
import random { Rng }
import ./helpers {
  Facing, any_facing, between, key, off_and_on_phone, phone, selected_at, spot, tap_by_turns,
}

fn three_rows(facing: Facing) -> List<Target> {
  List.filled_by(3, at => facing.box("row{at}", 0.0, 44.0 * F64(at), 360.0, 44.0))
}

fn each_facing() -> Facing {
  Facing { is_mirrored: false, is_transposed: each(false, true) }
}

test "pressing a row at one end doesn't give its other end to the rows above and below" {
  facing = each_facing()
  var learner = off_and_on_phone(three_rows(facing))
  tap_by_turns(edit learner, [facing.spot(330.0, 74.0), facing.spot(330.0, 58.0)], 100, :right)
  for y in [60.0, 66.0, 72.0] {
    choice = learner.choose(facing.spot(30.0, y), :right)
    expect choice.selected?.id == "row1" and not choice.is_close
  }
}

test "someone who lands low at one end of a row is helped all along it" {
  facing = each_facing()
  var learner = off_and_on_phone(three_rows(facing))
  tap_by_turns(edit learner, [facing.spot(330.0, 82.0), facing.spot(330.0, 74.0)], 100, :right)
  for x in [330.0, 30.0] {
    expect selected_at(learner, facing.spot(x, 90.0), :right) == "row1"
  }
}

// Four touching rows of any shape, which all cover the span from 0 to `width`. Some go on further.
fn any_rows(edit rng: Rng, width: F64) -> List<Rect> {
  var rows = List<Rect>(), y = 0.0
  for _ in 0..4 {
    height = F64(rng.between(24, 60))
    more = if rng.chance(0.3) { F64(rng.between(1, 100)) } else { 0.0 }
    rows.push(Rect { x: 0.0, y, width: width + more, height })
    y += height
  }

  rows
}

test "where I press along each row makes no difference to any choice among them" (seed: u64) {
  set_time_limit(120s)
  var rng = random.new(seed)
  facing = any_facing(edit rng)
  width = F64(rng.between(40, 360))
  rows = any_rows(edit rng, width)
  targets = List.filled_by(rows.size, at => {
    facing.box("row{at}", 0.0, rows[at].y, rows[at].width, rows[at].height)
  })

  // A protected center would catch one person's taps and not the other's.
  var centered = Learner(targets, Settings { protected_fraction: 1e-9 })
  if rng.chance(0.5) { centered.set_screen(phone) }

  // Both people land equally low, but the second has a favorite place on each row.
  var habitual = copy centered
  favorites = rows.map(_ => between(edit rng, 0.05, 0.95) * width)
  low = between(edit rng, -12.0, 12.0)
  used = rng.between(1, rows.size)
  for number in 0..rng.below(80) {
    at = rng.below(used)
    y = rows[at].y + rows[at].height / 2.0 + low + 5.0 * rng.normal()
    _ = centered.tap(facing.spot(width / 2.0, y), 5s * number, :right)
    _ = habitual.tap(facing.spot(favorites[at], y), 5s * number, :right)
  }

  for _ in 0..20 {
    point = facing.spot(width * rng.float(), rows.sum(row => row.height) * rng.float())
    expect habitual.choose(point, :right) == centered.choose(point, :right)
  }
}

test "pressing a row at one end doesn't give its other end to the star beside it" {
  facing = each_facing()
  var learner = off_and_on_phone([
    facing.box("row", 0.0, 0.0, 316.0, 44.0),
    facing.box("star", 316.0, 0.0, 44.0, 44.0),
  ])

  tap_by_turns(edit learner, [facing.spot(30.0, 22.0), facing.spot(338.0, 22.0)], 100, :right)
  expect selected_at(learner, facing.spot(each(300.0, 315.0), 22.0), :right) == "row"
}

test "pressing a row's label gives the buttons under it no offset" {
  facing = each_facing()
  var learner = off_and_on_phone([
    facing.box("row", 0.0, 0.0, 130.0, 32.0),
    facing.box("reply", 0.0, 32.0, 40.0, 40.0),
    facing.box("delete", 40.0, 32.0, 40.0, 40.0),
  ])

  tap_by_turns(edit learner, [facing.spot(20.0, 16.0)], 100, :right)
  expect selected_at(learner, facing.spot(35.0, 52.0), :right) == "reply"
  expect learner.habit("reply", :right).offset == facing.spot(0.0, 0.0)
}

test "pressing rows anywhere along them loses them no tap, and gives no button an offset" (
  seed: u64,
) {
  set_time_limit(120s)
  var rng = random.new(seed), targets = List<Target>(), presses = List<Point>(), x = 0.0
  facing = any_facing(edit rng)

  // Rows and square buttons stand end to end. Each is pressed at least 20 from its ends, or never.
  widths = List.filled_by(4, _ => if rng.chance(0.6) { F64(rng.between(121, 400)) } else { 40.0 })
  for at, width in widths {
    targets.push(facing.box("{at}", x, 0.0, width, 40.0))
    if at == 0 or rng.chance(0.7) {
      presses.push(facing.spot(x + between(edit rng, 20.0, width - 20.0), 20.0))
    }

    x += width
  }

  var learner = Learner(targets)
  if rng.chance(0.5) { learner.set_screen(phone) }
  tap_by_turns(edit learner, presses, rng.between(1, 200), :right)
  for at, width in widths {
    if width == 40.0 {
      expect learner.habit("{at}", :right).offset == spot(0.0, 0.0)
      continue
    }

    for along in [0.5, width * rng.float(), width - 0.5] {
      point = facing.spot(widths[..at].sum() + along, 40.0 * rng.float())
      expect selected_at(learner, point, :right) == "{at}"
    }
  }
}

test "a label at one end costs a target its other end, unless that's longer than 3 to 1" {
  (width, id) = each((120.0, "b"), (121.0, "a"))
  var learner = Learner([key("a", 0.0, width: width), key("b", width, width: width)])
  tap_by_turns(edit learner, [spot(25.0, 20.0), spot(width + 25.0, 20.0)], 100, :right)
  expect selected_at(learner, spot(110.0, 20.0), :right) == id
}
