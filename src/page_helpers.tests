// What scenes do and read in a browser's tab.
import test_tabs { BoundingBox, BrowserTab, css, open_blank_tab }

pub fn pick_suggestion(tab: BrowserTab, name: Str) {
  tab.type("Name", name)
  tab.click(css("[role=option]", text: name))
}

pub fn move_up(tab: BrowserTab, name: Str) {
  tab.press_in("Move {name}", "space")
  tab.press("up")
  tab.press("space")
}

pub fn sequence_on(tab: BrowserTab) -> List<Text> {
  (starts, names, holds) =
    (tab.texts(css(".start")), tab.texts(css(".steps h2")), tab.texts(css(".held")))
  List.filled_by(names.size, i => "{starts[i]} {names[i]} {holds[i]}")
}

// ## On a phone

pub data Screen { width: Int, height: Int }

fn Screen.box(self) -> BoundingBox {
  BoundingBox { x: 0.0, y: 0.0, width: F64(@width), height: F64(@height) }
}

// A touch screen has larger buttons, and has to be added before the first page.
pub fn open_on_phone(path: Str, screen: Screen) -> BrowserTab {
  tab = open_blank_tab()
  tab.add_touch_screen()
  tab.resize(screen.width, screen.height)
  tab.visit(path)
  tab
}

// A browser rounds a scroll position to a whole pixel.
fn is_inside(inner: BoundingBox, outer: BoundingBox) -> Bool {
  inner.x > outer.x - 1.0
    and inner.y > outer.y - 1.0
    and inner.x + inner.width < outer.x + outer.width + 1.0
    and inner.y + inner.height < outer.y + outer.height + 1.0
}

// Says which of these parts aren't wholly on the screen, and which cover one another.
pub fn misplaced(tab: BrowserTab, screen: Screen, parts: [Text]) -> List<Text> {
  boxes = parts.map(part => tab.bounding_box(part))
  var faults = List<Text>()
  for at, box in boxes {
    if not is_inside(box, screen.box()) { faults.push("{parts[at]} is off the screen") }
    for earlier in 0..at {
      if box.overlaps(boxes[earlier]) { faults.push("{parts[at]} covers {parts[earlier]}") }
    }
  }

  faults
}
