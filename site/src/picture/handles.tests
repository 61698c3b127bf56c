import test_tabs { BrowserTab, css, open_tab, wait }
import ../geometry/grid { Point }
import ../geometry/outline { Vector }
import ../helpers {
  corners, drag, has_hinge, is_within, listed_faults, press_all, shows, solve_by_hints,
  solved_first_train, tab_with, verdict,
}
import ../rules/markets { markets }
import ../rules/rigging { Hinge, Rigging }

with test_tabs

test "the handles show, and a knob works, once the train has had to stop" {
  tab = open_tab("/")
  tab.click("Send the train")
  expect not shows(tab, ".handles")
  tab.click("Skip ahead")
  expect verdict(tab) == ["The train had to stop for the green kite."]
  expect shows(tab, ".handles.tint-red")
  drag(tab, (19.0, 17.0), (19.0, 15.0))
  expect has_hinge(tab, "12 18", "165.9")
}

test "the handles and the outline show once the train has got by with something still wrong" {
  tab = solved_first_train(selecting: "red fan")
  press_all(tab, "left t t")
  expect listed_faults(tab) == ["lychees"]
  expect verdict(tab) == ["The train got by, with 1 problem still to put right."]
  expect shows(tab, ".handles.tint-red") and shows(tab, ".tint-red.outlined .landing")
}

test "a drag from beside a hidden knob moves the awning, during a run and after a clear" {
  tab = solved_first_train(selecting: "red fan")
  tab.click("Send the train")
  wait(each(2s, 10s))
  expect tab.is_visible("Skip ahead") or tab.is_visible("Next market")
  drag(tab, (19.0, 17.0), (19.0, 15.0))
  expect corners(tab, ".tint-red .fixed .cloth") == ["15 4", "20 16", "20 9", "5 12", "5 16"]
  expect has_hinge(tab, "12 16", "0)") and listed_faults(tab) == ["bananas"]
  expect tab.count(css(".train")) == 0 and verdict(tab) == []
}

test "each handle works just when it shows, and otherwise a press goes to what's under it" {
  set_time_limit(120s)
  (keys, is_shown) = each(
    ("a", true),
    ("f", true),
    ("t", false),
    ("t t", false),
    ("t t t", false),
    ("t t n n n", false),
    ("t t left right", true),
    ("n up n n t t", true),
  )
  tab = solved_first_train(selecting: "red fan")

  // These are a knob, the slider and the bar, with what a drag two steps up does to the hinge.
  for (x, pivot, degrees) in [
    (19.0, "12 18", "165.9"), (12.0, "12 16", "0)"), (8.5, "12 16", "0)"),
  ] {
    press_all(tab, keys)
    expect shows(tab, ".handles.tint-red") == is_shown
    drag(tab, (x, 17.5), (x, 15.5))
    expect corners(tab, ".tint-red .fixed .cloth").has(if is_shown { "15 6" } else { "15 4" })
    expect if is_shown { has_hinge(tab, pivot, degrees) } else { has_hinge(tab, "12 16", "0)") }
    tab.click("Undo")
  }
}

test "with the hinge tool, a stroke from a hidden knob draws a new hinge" {
  tab = solved_first_train(selecting: "red fan")
  press_all(tab, "h t t")
  drag(tab, (19.0, 18.0), (19.0, 12.0))
  expect has_hinge(tab, "19 16", "90)")
}

// First Train, after a run that has left a verdict over the bottom of the board.
fn stopped_tab(center: Point, hinge: Hinge) -> BrowserTab {
  var plan = markets[0].starting_plan()
  plan[0] = Rigging { ..plan[0], center, hinge }
  tab = tab_with(markets[0], plan)
  tab.click("Sound")
  press_all(tab, "t t")
  wait(1s)
  tab
}

test "a knob that's behind the verdict doesn't work" {
  tab = stopped_tab(Point(36, 42), Hinge(Point(0, -4), 12))

  // The knob is at (36, 45), and the cloth there is dragged instead.
  drag(tab, (36.0, 45.0), (39.0, 45.0))
  expect has_hinge(tab, "39 38", "90)")
}

// The upright hinge takes each of its handles behind the verdict, to its edge, or off the board.
test "a handle works just when some of it is on the board and clear of the verdict" {
  set_time_limit(120s)
  (pivot_y, handle) = each(
    (6, ".knob:first-of-type"),
    (7, ".knob:first-of-type"),
    (36, ".knob:last-of-type"),
    (39, ".knob:last-of-type"),
    (42, ".knob:last-of-type"),
    (43, ".slider"),
    (45, ".slider"),
  )
  tab = stopped_tab(Point(36, pivot_y), Hinge(Point(0, 0), 12))
  (box, board) = (tab.bounding_box(css(handle)), tab.bounding_box(css("#board")))
  is_seen = box.overlaps(board) and not is_within(box, tab.bounding_box(css(".notice")))

  // The press is as near its middle as the board allows.
  y = ((box.y + box.height / 2.0 - board.y) * 48.0 / board.height).clamp(0.1, 47.9)
  cloth = corners(tab, "#cloth-0 path")
  drag(tab, (36.0, y), (38.0, y))
  has_worked = if handle == ".slider" {
    has_hinge(tab, "38 {pivot_y}", "90)") and corners(tab, "#cloth-0 path") == cloth
  } else {
    not has_hinge(tab, "36 {pivot_y}", "90)") and not has_hinge(tab, "38 {pivot_y}", "90)")
  }

  expect has_worked == is_seen
}

// Points at a place on the grid, which fails unless it's this element that's on top there.
fn point_on(tab: BrowserTab, selector: Str, place: Vector) {
  (box, board) = (tab.bounding_box(css(selector)), tab.bounding_box(css("#board")))
  pixel = place.times(board.width / 72.0)
  tab.point_at(css(selector), board.x + pixel.x - box.x, board.y + pixel.y - box.y)
}

fn expect_whole_post(tab: BrowserTab, color: Str, post: Point) {
  for (x, y) in [(0.0, 0.0), (0.6, 0.6), (0.6, -0.6), (-0.6, 0.6), (-0.6, -0.6), (0.85, 0.0)] {
    point_on(tab, ".tint-{color}:has(> .post)", Vector.of(post).plus(Vector { x, y }))
  }
}

test "the post that the list says isn't covered shows, and the knob that's over it works" {
  tab = open_tab("/")
  tab.click("Elbow Room")
  solve_by_hints(tab)
  tab.click("Select the red skirt")
  press_all(tab, "h e e e e e e e")
  expect listed_faults(tab) == [
    "The red skirt is in the train's way.",
    "The fixed part of the red skirt doesn't cover its post.",
  ]
  expect_whole_post(tab, "red", Point(22, 16))
  drag(tab, (22.5, 15.4), (23.0, 18.0))
  expect has_hinge(tab, "16 18", "0)")
}

test "on any post, a handle leaves all of the post in sight, and itself shows and works" {
  set_time_limit(120s)
  (color, post) = each(("red", Point(15, 9)), ("blue", Point(34, 36)))

  // Each handle is so far along the level hinge, and shows at so far from the post's middle.
  (handle, along, shows_at) = each(
    (".knob:last-of-type", 7, Vector { x: 0.0, y: -1.4 }),
    (".knob:first-of-type", -7, Vector { x: -1.4, y: 0.0 }),
    (".knob:last-of-type", 6, Vector { x: 1.7, y: 0.0 }),
    (".slider", 0, Vector { x: 1.7, y: 0.5 }),
    (".slider", 1, Vector { x: -1.7, y: 0.5 }),
    (".handles", 4, Vector { x: -1.7, y: 0.0 }),
  )
  pivot = post.minus(Point(along, 0))
  var plan = markets[0].starting_plan()
  plan[0] = Rigging { center: pivot, hinge: Hinge(Point(0, 0), 0) }
  tab = tab_with(markets[0], plan)
  expect_whole_post(tab, color, post)

  // The marks take no presses, so only their order says that they're under the posts too.
  expect tab.count(css(".mark")) > 0 and tab.count(css(":has(> .post) ~ .mark")) == 0

  (place, cloth) = (Vector.of(post).plus(shows_at), corners(tab, "#cloth-0 path"))
  point_on(tab, handle, place)
  tab.pointer_down()
  tab.point_at(css("#board"), place.x, place.y + 7.0)
  tab.pointer_up()
  expect corners(tab, "#cloth-0 path") == cloth
  expect if handle.starts_with(".knob") {
    has_hinge(tab, "{pivot.x} {pivot.y}", if along > 0 { "45)" } else { "135)" })
  } else {
    has_hinge(tab, "{pivot.x} {pivot.y + 7}", "0)")
  }
}
