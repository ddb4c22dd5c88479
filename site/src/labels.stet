// Finds room along an edge of the cliff for its label, clear of the notes. The sizes here follow
// stage.css and notation.css.
import ./display { Sheet }
import ./layout
import ./voice { Register }

// The stage's size, in hundredths of a rem.
pub data Room { width: Size, height: Size }

// A part of the stage, in the same units, from its lower left corner.
pub data Patch { left: Int, right: Int, low: Int, high: Int }

const label_width = 850
const label_height = 120

// A label stays here, beside the tones' names, unless something is in its way.
const home = 240

fn Patch.overlaps(self, other: Patch) -> Bool {
  @left < other.right and other.left < @right and @low < other.high and other.low < @high
}

fn Room.x(self, across: Int) -> Int { across * @width / layout.width }

fn Room.y(self, pitch: Int) -> Int {
  (layout.height - layout.y_of(pitch)) * @height / layout.height
}

// These have a little to spare on each side, for rounding.
fn notes_on(sheet: Sheet, room: Room) -> List<Patch> {
  half = max(140, room.height * 56 / 1000) / 2 + 5
  List.filled_by(sheet.spans.size, index => {
    (span, y) = (sheet.spans[index], room.y(sheet.call.syllables[index].pose.pitch))
    Patch { left: room.x(span.from) - 5, right: room.x(span.to) + 5, low: y - half, high: y + half }
  })
}

// About where the notes' marks and hints go, and the signs for cracks.
fn trimmings_on(sheet: Sheet, room: Room) -> List<Patch> {
  notes = notes_on(sheet, room)
  var patches = List<Patch>()
  for index, note in notes {
    patches.push(Patch { ..note, right: note.right + 50, high: note.high + 120 })
    if sheet.call.new_vowel(index) is not none or sheet.call.new_effort(index) is not none {
      patches.push(Patch { ..note, low: note.low - 160 })
    }

    if sheet.call.breaks_before(index) {
      (x, y) = ((notes[index - 1].right + note.left) / 2, (notes[index - 1].low + note.high) / 2)
      patches.push(Patch { left: x - 100, right: x + 100, low: y - 100, high: y + 100 })
    }
  }

  patches
}

// A label touches its edge from above or from below.
pub data Spot { left: Int, is_above: Bool }

fn Spot.patch(self, edge_y: Int) -> Patch {
  low = if @is_above { edge_y } else { edge_y - label_height }
  Patch { left: @left, right: @left + label_width, low, high: low + label_height }
}

// This takes the first spot that covers no note and the fewest trimmings, from the left. At each,
// it tries on the cliff and then just off it. It's none if there's no room between the notes.
pub fn place_label(sheet: Sheet?, room: Room, edge: Int, into: Register) -> Spot? {
  claim if sheet is some(shown) and result is some(spot) {
    every note in notes_on(shown, room) { not note.overlaps(spot.patch(room.y(edge))) }
  }

  sides = [into == :chest, into == :head]
  shown = sheet else return Spot { left: home, is_above: sides[0] }
  (notes, trimmings) = (notes_on(shown, room), trimmings_on(shown, room))
  var best: Spot? = none, fewest = trimmings.size + 1
  for left in home..=room.width - label_width by 20 {
    for is_above in sides {
      label = Spot { left, is_above }.patch(room.y(edge))
      touched = trimmings.count(patch => patch.overlaps(label))
      if touched < fewest and not notes.any(note => note.overlaps(label)) {
        best = Spot { left, is_above }
        fewest = touched
      }
    }
  }

  best
}
