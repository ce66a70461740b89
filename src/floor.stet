// The kitchen's floor plan.
import ./things { Handle, Thing }

pub table Station | letter: u8 | label: Str | surface: Thing? {
  stove           | 'S'        | "STOVE"    | none
  prep            | 'P'        | "PREP"     | :counter(:prep)
  pass            | 'A'        | "PASS"     | :counter(:pass)
  rack            | 'R'        | "RACK"     | none
  linen           | 'L'        | "LINEN"    | none
  sink            | 'K'        | "SINK"     | none
  gel             | 'G'        | "GEL"      | none
  red_stand       | 'r'        | "RED"      | none
  blue_stand      | 'b'        | "BLUE"     | none
  clean_side      | 'C'        | "CLEAN"    | none
  washer          | 'W'        | "WASHER"   | :handle(:washer)
  dirty_side      | 'D'        | "DIRTY"    | none
  hatch           | 'H'        | "RETURNS"  | none
}

// The digits are doors.
const plan: List<Text> = [
  "#SSS#PPP#AAA##RRR#",
  "#SSS#PPP#AAA##RRR#",
  "#SSS#PPP#AAA##RRR#",
  "#...........#...##",
  "#...........1...LL",
  "KK..........#...LL",
  "KK..rr..bb..######",
  "##..rr..bb..######",
  "GG..........#....#",
  "GG..........#....#",
  "#...........2....#",
  "#...........#....#",
  "#CCC#WWW#DDD##HHH#",
  "#CCC#WWW#DDD##HHH#",
  "#CCC#WWW#DDD##HHH#",
]

pub const width = plan[0].size
pub const height = plan.size

pub data Spot { x: Int, y: Int }

pub const entrance = Spot { x: 6, y: 4 }

pub table Direction | dx: Int | dy: Int {
  up                | 0       | -1
  down              | 0       | 1
  left              | -1      | 0
  right             | 1       | 0
}

pub type Tile = open | wall | door(Handle) | station(Station)

pub fn Spot.toward(self, direction: Direction) -> Spot {
  Spot { x: @x + direction.dx, y: @y + direction.dy }
}

pub fn Spot.tile(self) -> Tile {
  if not (0 <= @x < width and 0 <= @y < height) { return :wall }
  match plan[@y][@x] {
    '.' => :open
    '#' => :wall
    '1' => :door(:storeroom)
    '2' => :door(:dining_room)
    letter => :station(
      Station.all.first_where(station => station.letter == letter)
        else panic("the plan has a stray letter")
    )
  }
}

// The station or door beside this spot. There's never more than one, so nobody has to face it.
pub fn Spot.within_reach(self) -> Tile? {
  Direction.all
    .map(direction => @toward(direction).tile())
    .first_where(tile => tile is :door(_) | :station(_))
}

// The part of a tile that can be wiped or scrubbed.
pub fn Tile.surface(self) -> Thing? {
  match self {
    :door(handle) => :handle(handle)
    :station(station) => station.surface
    :open | :wall => none
  }
}

// Row by row, from the top left.
pub const spots: List<Spot> =
  List.filled_by(width * height, i => Spot { x: i % width, y: i / width })

test "no spot is within reach of two things" {
  for spot in spots.filter(each_spot => each_spot.tile() is :open | :door(_)) {
    expect Direction.all.count(direction => spot.toward(direction).tile() is :door(_) | :station(_))
      <= 1
  }
}

test "every station has a spot beside it" {
  station = each(Station.all)
  expect spots.any(spot => spot.tile() is :open and spot.within_reach() == some(:station(station)))
}
