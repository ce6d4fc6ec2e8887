// Long names on small screens. These tests measure the page, so they run in Chromium.
import test_tabs { BoundingBox, BrowserTab, css }
import server/scenarios { TestClient, move_clock, wait }
import ./account { joined }
import ./helpers {
  add_errand, add_place, add_repeat, all_week, day, ending, founder, head_out, housemate,
  marking_done, set_hours, tick_off,
}
import ./households
import ./invitations
import ./main { play }
import ./not_today

with scenarios, test_tabs

const window_height = 800

// Whatever has words of its own, or can be pressed.
const parts = """
  :is(h1, h2, h3, p, strong, small, td, label, button, a, input, select, [role=option], .badge,
  :has(> table), .chip, .name, .note, .title, .due, .ready, .date, .repeat, .author)
  """

// Edges that are within a pixel only touch.
fn inset(box: BoundingBox) -> BoundingBox {
  BoundingBox { x: box.x + 1.0, y: box.y + 1.0, width: box.width - 2.0, height: box.height - 2.0 }
}

fn holds(outer: BoundingBox, box: BoundingBox) -> Bool {
  inner = inset(box)
  outer.x <= inner.x
    and inner.x + inner.width <= outer.x + outer.width
    and outer.y <= inner.y
    and inner.y + inner.height <= outer.y + outer.height
}

fn boxes_of(tab: BrowserTab, selector: Str) -> List<BoundingBox> {
  if tab.is_visible(css(selector)) { tab.bounding_boxes(css(selector)) } else { [] }
}

// Checks the layout of `region`, which is a selector.
fn expect_readable(tab: BrowserTab, width: Int, region: Str = "main") {
  window = BoundingBox { x: 0.0, y: 0.0, width: F64(width), height: F64(window_height) }
  expect not tab.overflows_horizontally(css("html"))
  expect boxes_of(tab, ".shell > header nav a").all(link => holds(window, link))

  // No words spill out of their box or are cut off. A field's text can be scrolled through.
  expect not tab.overflows_horizontally(css("{region}, {region} {parts}:not(input)"))

  // Each part is on the screen, and is either inside an earlier one or clear of it.
  boxes = boxes_of(tab, "{region} {parts}")
  for i, box in boxes {
    expect 0.0 <= box.x and box.x + box.width <= window.width
    expect boxes[..i].all(other => holds(other, box) or not inset(other).overlaps(inset(box)))
  }

  // One line is under 24 px high.
  expect boxes_of(tab, "{region} :is(.due, .date)").all(date => date.height < 24.0)
}

fn look_at_every_screen(tab: BrowserTab, widths: [Int]) {
  for address in ["/", "/run", "/done", "/places", "/household"] {
    tab.visit(address)
    for width in widths {
      tab.resize(width, window_height)
      expect_readable(tab, width)
    }
  }
}

test "on a phone, runners' and places' long names can be read, and cover nothing" {
  set_time_limit(5m)
  play(() => {
    (ann, widest) = (founder("Ann"), "W".repeat(40))
    boots = add_place(ann, "Boots")
    morrison = add_place(ann, "Wm Morrison Supermarket, Upper High Road")
    add_errand(ann, "Eggs", [add_place(ann, "Sainsbury's Local, Station Road")])
    add_errand(ann, "Tea", [add_place(ann, widest)])
    add_errand(ann, "Soap", [boots, morrison])
    add_repeat(ann, "Bread", [morrison], :weekly, day(7), ready_from: day(5))

    head_out(ann, boots, ["Soap"])
    head_out(ann, morrison, [])
    runners: List<(Text, Text, Text)> = [
      ("Christopher Robinson", "Milk", "Plasters"),
      (widest, "Aspirin", "Floss"),
    ]
    for i, (name, ticked, claimed) in runners {
      runner = housemate(ann, "runner{i}", name)
      for title in [ticked, claimed] { add_errand(runner, title, [boots]) }
      head_out(runner, boots, [ticked, claimed])
      tick_off(runner, ticked)
    }

    tab = ann.open_tab("/")
    expect tab.is_visible("Done by Christopher Robinson") and tab.is_visible("Due Mar 8")
    look_at_every_screen(tab, [320, 360, 390])
    for (name, _, _) in runners { ann.send(ending(ann, name)) }
    look_at_every_screen(tab, [320, 360, 390])
  })
}

fn filled_with(pattern: Str, length: Int) -> Text {
  var text = ""
  for c in pattern.repeat(length).chars {
    if text.char_count() < length { text.push_char(c) }
  }

  text
}

// A household where every name is as long as it can be. `name` is Bo's, a guest's, a place's and
// an errand's, and the other places' names differ from it at their start.
data Crowded { ann: TestClient, name: Text, place_id: Text, code: Text }

fn crowded_household(pattern: Str) -> Crowded {
  move_clock(24h * 80)  // May 20 is among the widest dates.
  name = filled_with(pattern, 40)
  ann = joined("Ann", filled_with("A{name}", 40))
  ann.send(Server.households.start(filled_with(pattern, 60)))
  bo = housemate(ann, "Bo", name)
  ids = ["", "B", "C", "D"].map(start => add_place(ann, filled_with(start + name, 40)))
  set_hours(ann, name, all_week("10:00", "17:00"))
  for title in ["Done", "Ticked", "Claimed", "Mine"] { add_errand(bo, title, ids[..2]) }
  for id in ids[2..] { add_errand(bo, filled_with(pattern, 80), [id], due_in: -400) }
  note = filled_with(pattern, 300)
  add_repeat(ann, name, ids[..2], :every_two_weeks, day(637), ready_from: day(635), note: note)

  _ = bo.send(marking_done(bo, "Done"))
  head_out(bo, ids[0], ["Ticked", "Claimed"])
  tick_off(bo, "Ticked")
  head_out(ann, ids[0], ["Mine"])
  head_out(ann, ids[1], [])
  ann.send(Server.not_today.turn_down(ids[2]))
  Crowded { code: ann.send(Server.invitations.create(name)), ann, name, place_id: ids[0] }
}

// One wide word, a wide word that no line may break in, many short words, and emoji.
const patterns: [Str] = ["W", "Wm\u{a0}", "Wm-M, ij W", "🛒"]

test "whatever the names, every screen fits, from 320 px wide" {
  set_time_limit(5m)
  play(() => {
    Crowded { ann, place_id, code, .. } = crowded_household(patterns[each(0..patterns.size)])
    tab = ann.open_tab("/")
    look_at_every_screen(tab, [320, 390, 700, 769, 800, 1280])
    tab.resize(320, window_height)
    for address in ["/?place_id={place_id}", "/join#{code}"] {
      tab.visit(address)
      wait(1s)
      expect_readable(tab, 320)
    }
  })
}

test "whatever the names, what's shown over a phone's screen fits too" {
  set_time_limit(5m)
  play(() => {
    Crowded { ann, name, .. } = crowded_household(patterns[each(0..patterns.size)])
    options: Text = "Options for {name}"

    // A screen, what's pressed there, and what that shows.
    ways: List<(Text, List<Text>, Text)> = [
      ("/", ["End the run for {name}"], "dialog"),
      ("/", ["Done: {name}"], "dialog"),
      ("/", [options, "Delete"], "dialog"),
      ("/", [options, "Edit"], "dialog"),
      ("/", ["Add an errand", "Where can it be done?"], "[role=listbox]"),
      ("/run", ["Change your stops"], "main"),
      ("/done", ["Filter by Done by"], ":popover-open:has(label)"),
      ("/done", ["Filter by For"], ":popover-open:has(label)"),
      ("/places", [options, "Remove"], "dialog"),
      ("/household", [options, "Make organizer"], "dialog"),
      ("/household", [options, "Remove"], "dialog"),
      ("/places", [options, "Remove", "Remove"], "[role=alert]"),
      ("/", ["Done: {name}", "Mark as done"], ".toasts"),
    ]

    tab = ann.open_tab("/")
    tab.resize(320, window_height)
    for (address, presses, region) in ways {
      tab.visit(address)
      for target in presses { tab.click(target) }
      wait(1s)
      expect tab.has_text(css(region), name.trim())
      expect_readable(tab, 320, region)
      tab.press("escape")
    }
  })
}
