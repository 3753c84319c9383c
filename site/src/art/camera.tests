import ../rules/floor_plan { Spot, mirror }
import ../rules/sight { leaning_in, slot_opening, vantage }

fn is_inside(rect: Rect, place: (F64, F64)) -> Bool {
  rect.x <= place.0 <= rect.x + rect.width and rect.y <= place.1 <= rect.y + rect.height
}

test "a far thing slides further than a near one when the eye moves" {
  camera = Camera.at(Eye { x: 500, y: 250, distance: 1000 })
  expect camera.plane(0) == "translate(0.0 0.0) scale(9.6000)"
  expect camera.plane(1000) == "translate(240.0 -120.0) scale(4.8000)"
  expect camera.plane(3000) == "translate(360.0 -180.0) scale(2.4000)"
}

test "leaning in shows more of the far wall" {
  widths = [Eye {}, Eye { distance: leaning_in }].map(eye => {
    camera = Camera.at(eye)
    (camera.rect(slot_opening).width / camera.scale(3000)).to_fixed(0)
  })

  expect widths == ["2263", "3175"]
}

test "the picture agrees with the proof about where each spot's corners can be seen" {
  target = each(Spot.all).target(each(false, true))
  corner = Point {
    x: each(target.left, target.right),
    y: each(target.bottom, target.top),
    z: target.z,
  }

  camera = Camera.at(vantage(corner))
  expect is_inside(camera.rect(slot_opening), camera.project(corner))
  if corner.z > mirror.z {
    expect is_inside(camera.rect(mirror), camera.project(corner))
  }
}
