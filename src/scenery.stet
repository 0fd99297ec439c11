// The things on the skyline. Each one's outline comes from its art, so what's drawn is what counts.
import ./picture { Art, art_width }

pub type Kind =
  | fence
  | hedge
  | cow
  | haystack
  | barn
  | silo
  | windmill
  | oak
  | poplar
  | pine
  | cottage
  | house
  | church
  | warehouse

pub data Object { place: Size, kind: Kind }

// Each object ends before any later one begins.
pub spec fn are_in_order(objects: [Object]) -> Bool {
  every i in 0..objects.size {
    every later in i + 1..objects.size {
      objects[i].place + objects[i].kind.width() <= objects[later].place
    }
  }
}

pub fn Kind.width(self) -> Size { art_width(@art()) }

// Returns how many rows this thing reaches into at its column `x`, or none if it has nothing there.
pub fn Kind.rows_at(self, x: Int) -> Int? {
  // An outline has no holes, so the hand can't seem to have left an object that it's still over.
  claim (result is not none) == (0 <= x < @width())

  if not (0 <= x < @width()) { return none }
  art = @art()
  top = try art.find_where(line => line[x] != ' ')
  (art.size - top).ceil_div(2)
}

pub fn Kind.art(self) -> read Art {
  match self {
    :fence => fence_art
    :hedge => hedge_art
    :cow => cow_art
    :haystack => haystack_art
    :barn => barn_art
    :silo => silo_art
    :windmill => windmill_art
    :oak => oak_art
    :poplar => poplar_art
    :pine => pine_art
    :cottage => cottage_art
    :house => house_art
    :church => church_art
    :warehouse => warehouse_art
  }
}

const fence_art: Art = [
  "bbbbbbbbbbbbb",
  "b  b  b  b  b",
]

const hedge_art: Art = [
  "  GG  GGG  ",
  " GGgGGGGgG ",
  "gGGGgGGGGGg",
  "ggggggggggg",
]

const cow_art: Art = [
  " wkkwwwkk",
  "kwwwwkwkh",
  " wkwwww  ",
  " k    k  ",
]

const haystack_art: Art = [
  "   yy   ",
  "  yyyy  ",
  " yyyoyy ",
  " yoyyyy ",
  "yyyyyoyy",
  "yoyyyyyy",
]

const barn_art: Art = [
  "    ddddd    ",
  "  ddrrrrrdd  ",
  " drrrrwrrrrd ",
  "drrrrrrrrrrrd",
  " rrrwwwwwrrr ",
  " rrrwrwrwrrr ",
  " rrrwwrwwrrr ",
  " rrrwrwrwrrr ",
]

const silo_art: Art = [
  " rrr ",
  "rrrrr",
  "lllls",
  "lllls",
  "sssss",
  "lllls",
  "lllls",
  "sssss",
  "lllls",
  "lllls",
  "lllls",
  "lllls",
]

const windmill_art: Art = [
  "ww       ww",
  "www     www",
  " www   www ",
  "   wdddw   ",
  "    dkd    ",
  "   wdddw   ",
  " wwwbbbwww ",
  "www bbb www",
  "ww bbbbb ww",
  "   bbybb   ",
  "   bbbbb   ",
  "   bbbbb   ",
  "  bbbbbbb  ",
  "  bbbkbbb  ",
  "  bbbkbbb  ",
  "  bbbkbbb  ",
]

const oak_art: Art = [
  "   GGGG   ",
  " GGGGGGGG ",
  "GGGgGGGGGG",
  "GGGGGGgGGg",
  "gGGGGGGGgg",
  " ggGgggGg ",
  "   gbbg   ",
  "    bb    ",
  "    bb    ",
  "   bbbb   ",
]

const poplar_art: Art = [
  "  G  ",
  " GGG ",
  " GGg ",
  "GGGGg",
  "GgGGg",
  "GGGGg",
  "GGGgg",
  "GgGGg",
  " GGg ",
  " ggg ",
  "  b  ",
  "  b  ",
]

const pine_art: Art = [
  "   g   ",
  "   g   ",
  "  ggg  ",
  "  ggg  ",
  " ggggg ",
  "  ggg  ",
  " ggggg ",
  "ggggggg",
  "   b   ",
  "   b   ",
]

const cottage_art: Art = [
  "  oooooo  ",
  " oooooooo ",
  "oooooooooo",
  " wwwwwwww ",
  " wdwwbwdw ",
  " wwwwbwww ",
]

const house_art: Art = [
  "    tt d  ",
  "   ttttd  ",
  "  tttttt  ",
  " tttttttt ",
  "tttttttttt",
  " eeeeeeee ",
  " edeeeede ",
  " eeeeeeee ",
  " edebbede ",
  " eeebbeee ",
]

const church_art: Art = [
  "           y  ",
  "           d  ",
  "           d  ",
  "          ddd ",
  "          ddd ",
  "         ddddd",
  "         lllll",
  "         llkll",
  "  dddddddllkll",
  " ddddddddlllll",
  "dddddddddlllll",
  " lllllllllllll",
  " lylylylyllbll",
  " llllllllllbll",
]

const warehouse_art: Art = [
  "   d   d   d   d",
  " ddc ddc ddc ddc",
  "dddddddddddddddd",
  "llllllllllllllll",
  "llsssllsssllsssl",
  "llsssllsssllsssl",
]
