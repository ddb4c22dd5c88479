// Finds places on the screen, within an element's box.

// The stage's drawing has a unit of height for each of pitch, from G3 at 0 to G5 at 1400, and 120
// to spare at each end.
const pitchAtTop = 1520
const drawingHeight = 1640

// `across` and `down` are shares of the box's width and height.
export const placeIn = ({ x, y, width, height }, across = 0.5, down = 0.5) =>
  ({ x: x + width * across, y: y + height * down })

export const placeOfPitch = (stage, pitch, across = 0.5) =>
  placeIn(stage, across, (pitchAtTop - pitch) / drawingHeight)
