import test_tabs { BoundingBox, BrowserTab, css, open_blank_tab, open_tab, wait }
import ./lessons { Lesson }
import ./player { is_sounding }

with test_tabs

const ask_for_tap = "Tap once for sound"

fn open_phone(width: Int, height: Int) -> BrowserTab {
  tab = open_blank_tab()
  tab.add_touch_screen()
  tab.resize(width, height)
  tab.visit("/")
  tab
}

fn overlap(one: BoundingBox, other: BoundingBox) -> Bool {
  one.x < other.x + other.width
    and other.x < one.x + one.width
    and one.y < other.y + other.height
    and other.y < one.y + one.height
}

test "a computer with only a mouse and keys is never asked for a tap" {
  tab = open_blank_tab()
  tab.resize(1280, 800)
  tab.visit("/")
  expect tab.is_visible("Listen") and not tab.is_visible(ask_for_tap)
  tab.press("escape")
  expect not tab.is_visible(ask_for_tap)
}

test "a finger sings through the request for a tap" {
  tab = open_phone(390, 844)
  expect tab.is_visible(ask_for_tap)
  (stage, words) = (tab.bounding_box(css("#stage")), tab.bounding_box(css(".notice")))
  across = (words.x + words.width / 2.0 - stage.x) / stage.width
  down = (words.y + words.height / 2.0 - stage.y) / stage.height
  tab.finger_down(css("#stage"), 1000.0 * across, 1640.0 * down)
  expect is_sounding(tab) and tab.is_visible(ask_for_tap)
}

test "the request for a tap lies on the mountain, clear of every note of every call" {
  (width, height) = each((320, 568), (390, 844), (640, 340), (844, 390), (1280, 800))
  tab = open_phone(width, height)
  expect tab.is_visible(ask_for_tap)
  (stage, words) = (tab.bounding_box(css("#stage")), tab.bounding_box(css(".notice")))
  expect stage.x <= words.x and words.x + words.width <= stage.x + stage.width
  expect stage.y <= words.y and words.y + words.height <= stage.y + stage.height

  note_height = tab.bounding_boxes(css(".note"))[0].height
  for lesson in Lesson.all {
    for number in 0..lesson.call_count() {
      call = lesson.call(number)
      for index, syllable in call.syllables {
        span = call.span(index)
        note = BoundingBox {
          x: stage.x + stage.width * F64(span.from) / 1000.0,
          y: stage.y + stage.height * F64(1520 - syllable.pose.pitch) / 1640.0 - note_height / 2.0,
          width: stage.width * F64(span.to - span.from) / 1000.0,
          height: note_height,
        }

        expect not overlap(note, words)
      }
    }
  }
}
