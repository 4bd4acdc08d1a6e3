// The moving parts of the picture. The dive jumps from cell to cell, and the scene glides after it.
import ./dive { Dive }
import ./reef { Cell, Fish, Reef, sea_row }
import ./space { Point, cell_center, column_width, easing, fish_center, mix, noise, row_height }
import ./words { Letter }

// The fish and the letters in it glide at the same rate, which keeps them together.
const glide_rate = 15.0

// A berth is where a letter belongs in the picture. Its index is into the word or the loose tiles.
pub type Holder = fish(index: Int) | water(index: Int)
pub data Berth { letter: Letter, holder: Holder, point: Point, size: F64 }

// The loose letters come first, and then the fish's.
pub fn berths(dive: Dive) -> List<Berth> {
  var all = List<Berth>()
  for index, tile in dive.loose {
    var point = cell_center(tile.cell), size = 1.0
    point.x += 16.0 * F64(dive.loose[..index].count(other => other.cell == tile.cell))

    // The fish nudges a letter aside, so that its own word can still be read.
    if dive.fish.covers(tile.cell) {
      point.y += 0.62 * row_height
      size = 0.72
    }

    all.push(Berth { letter: tile.letter, holder: :water(index), point, size })
  }

  for index, letter in dive.fish.word {
    center = cell_center(Cell { column: dive.fish.left + index, row: dive.fish.row })

    // The word is drawn a little tight, to keep its ends inside the round body.
    point = Point { x: mix(center.x, fish_center(dive.fish).x, 0.24), y: center.y + 17.0 }
    all.push(Berth { letter, holder: :fish(index), point, size: 1.0 })
  }

  all
}

// `swallowed` goes from 0 for a loose letter to 1 for one in the fish.
pub data Sprite { berth: Berth, point: Point, size: F64, swallowed: F64 }

pub data Body {
  center: Point,
  letters: F64,

  // These are how far the fish bulges above and below its center.
  above: F64,
  below: F64,

  // This goes from -1 for left to 1 for right.
  facing: F64 = 1.0,
}

pub fn Body.half_width(self) -> F64 { @letters * column_width / 2.0 }

// The fish is soft. A long word puffs it up, and rock above or below squashes it.
fn body_for(fish: Fish, reef: Reef) -> Body {
  puffed = 36.0 + 7.0 * F64(fish.word.size)
  squashed = min(puffed, row_height / 2.0 + 1.0)
  Body {
    center: fish_center(fish),
    letters: F64(fish.word.size),
    above: if reef.is_clear_of_rock(Fish { ..copy fish, row: fish.row - 1 }) {
      puffed
    } else {
      squashed
    },
    below: if reef.is_clear_of_rock(Fish { ..copy fish, row: fish.row + 1 }) {
      puffed
    } else {
      squashed
    },
  }
}

pub data Bubble { point: Point, radius: F64, life: F64 }

pub type Scene {
  pub readonly time: F64 = 0.0,
  pub readonly body: Body,
  pub readonly sprites: List<Sprite>,
  pub readonly bubbles: List<Bubble> = [],

  // These run down from 1 to 0, after a change of word or an escape, and after a refusal.
  pub readonly wobble: F64 = 0.0,
  pub readonly wince: F64 = 0.0,

  // For each row, this is how far its shell is open, if it has one.
  pub readonly shell_openings: List<F64>,

  // This goes from 0 to 1 as the oyster gives up its pearl.
  pub readonly pearl_taken: F64,

  fish: Fish,
  heading: F64 = 1.0,
  is_calm: Bool,
}

// In a calm scene the clock stands still, so nothing moves until the player moves it.
pub fn Scene.new(dive: Dive, is_calm: Bool = false) -> Scene {
  Scene {
    body: body_for(dive.fish, dive.reef.value),
    sprites: berths(dive).map(berth => Sprite {
      berth,
      point: berth.point,
      size: berth.size,
      swallowed: swallowed(berth),
    }),
    shell_openings: List.filled(dive.reef.rows.size, 0.0),
    pearl_taken: if dive.has_pearl { 1.0 } else { 0.0 },
    fish: dive.fish,
    is_calm,
  }
}

fn swallowed(berth: Berth) -> F64 {
  if berth.holder is :fish(_) { 1.0 } else { 0.0 }
}

pub fn Scene.flinch(edit self) { @wince = 1.0 }

pub fn Scene.advance(edit self, dive: Dive, seconds: F64) {
  if not @is_calm { @time += seconds }
  @wobble = max(@wobble - 1.8 * seconds, 0.0)
  @wince = max(@wince - 2.2 * seconds, 0.0)
  @pearl_taken = if dive.has_pearl { min(@pearl_taken + 0.8 * seconds, 1.0) } else { 0.0 }
  if dive.fish != @fish { @react_to(dive.fish) }

  @move_body(dive, easing(glide_rate, seconds))
  @move_sprites(dive, easing(glide_rate, seconds))
  @move_shells(dive, easing(9.0, seconds))
  for edit bubble in @bubbles {
    bubble.point.y -= (30.0 + 7.0 * bubble.radius) * seconds
    bubble.life -= seconds
  }

  @bubbles.retain(bubble => bubble.life > 0.0)
}

fn Scene.react_to(edit self, fish: Fish) {
  if fish.word != @fish.word {
    @wobble = 1.0
    @blow_bubbles(14)
  } else if fish.row == sea_row {
    @wobble = 1.0
    @blow_bubbles(50)
  } else {
    if fish.left != @fish.left { @heading = F64(fish.left - @fish.left).sign() }
    @blow_bubbles(2)
  }

  @fish = fish
}

fn Scene.blow_bubbles(edit self, count: Int) {
  seed = (@time * 60.0).to_int_clamped(0, 1_000_000_000)
  for i in 0..count {
    x = @body.center.x + 2.2 * @body.half_width() * (noise(seed, i) - 0.5)
    y = @body.center.y + 70.0 * (noise(seed + 1, i) - 0.6)
    @bubbles.push(Bubble {
      point: Point { x, y },
      radius: 2.5 + 5.0 * noise(seed + 2, i),
      life: 0.5 + 0.6 * noise(seed + 3, i),
    })
  }
}

fn Scene.move_body(edit self, dive: Dive, share: F64) {
  goal = body_for(dive.fish, dive.reef.value)
  @body = Body {
    center: @body.center.toward(goal.center, share),
    letters: mix(@body.letters, goal.letters, share),
    above: mix(@body.above, goal.above, share),
    below: mix(@body.below, goal.below, share),
    facing: mix(@body.facing, @heading, share),
  }
}

// A dive never gains or loses a letter, so each berth can take the nearest sprite of its letter.
// That's all it takes to animate a swallow, a drop, an undo or a restart.
fn Scene.move_sprites(edit self, dive: Dive, share: F64) {
  var spare = replace(edit @sprites, [])
  for berth in berths(dive) {
    nearest = spare.find_min_by(
      sprite => (sprite.berth.letter != berth.letter, sprite.berth.point.distance(berth.point))
    )
    sprite = spare.remove(nearest else panic("the dive has gained a letter"))
    @sprites.push(Sprite {
      berth,
      point: sprite.point.toward(berth.point, share),
      size: mix(sprite.size, berth.size, share),
      swallowed: mix(sprite.swallowed, swallowed(berth), share),
    })
  }
}

fn Scene.move_shells(edit self, dive: Dive, share: F64) {
  for row, cells in dive.reef.rows {
    has_letter = cells.any(terrain => terrain is :shell(letter) and dive.fish.word.has(letter))
    is_open = has_letter and (row - dive.fish.row).abs() <= 3
    @shell_openings[row] = mix(@shell_openings[row], if is_open { 1.0 } else { 0.0 }, share)
  }
}
