// The pieces that every creature is drawn from, on a square of 100 by 100.

// A creature has two colors of its own, its coat and its trim. A line is an outline with no fill.
pub type Paint = coat | trim | cream | ink | line

pub data Shape { paint: Paint, path: Text, is_paired: Bool = false }

pub type Eyes = wide | sleepy | cross | merry
pub type Mouth = smile | frown | gasp | teeth | beak | snout | hidden

// `spread` is how far each eye is from the middle of the face.
pub data Face { x: Int = 50, y: Int, spread: Int = 10, eyes: Eyes = :wide, mouth: Mouth = :smile }

pub data Creature {
  name: Text,
  fact: Text,
  coat: Literal,
  trim: Literal,
  face: Face,
  shapes: List<Shape>,
}

pub fn one(paint: Paint, path: Str) -> Shape { Shape { paint, path } }

// A shape and its mirror image, such as two ears.
pub fn pair(paint: Paint, path: Str) -> Shape { Shape { paint, path, is_paired: true } }

pub fn oval(x: Int, y: Int, across: Int, down: Int) -> Text {
  arc = "a{across} {down} 0 1 0"
  "M{x - across} {y}{arc} {2 * across} 0{arc} {-2 * across} 0Z"
}

pub fn dot(x: Int, y: Int, radius: Int) -> Text { oval(x, y, radius, radius) }
