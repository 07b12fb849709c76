// Helpers that push a tiler's rows, take its tiles, and write out the ground that they show.

import /src/camera { Camera, Sensor }
import /src/pixels { Quality }
import /tiler { Placement, Refusal, Settings, Tile, Tiler }

pub type Answer = accepted(Placement) | refused(Refusal)

pub fn answer_to(edit tiler: Tiler, sensor: Int, band: Int, number: Int, samples: [u16]) -> Answer {
  Answer.accepted(tiler.push_row(sensor, band, u32(number), samples)) catch e { Answer.refused(e) }
}

pub fn ready_tiles(edit tiler: Tiler) -> List<Tile> {
  var tiles = List<Tile>()
  while tiler.next_tile() is some(tile) { tiles.push(tile) }
  tiles
}

// Finishes the strip, and returns the tiles that hadn't been taken.
pub fn remaining_tiles(take tiler: Tiler) -> List<Tile> {
  tiler.finish()
  ready_tiles(edit tiler)
}

table letter_of(quality: Quality) -> Str {
  :missing   => "-"
  :estimated => "E"
  :measured  => "M"
  :saturated => "S"
}

pub fn pixel_at(tiles: [Tile], band: Int, x: Int, y: Int) -> Text {
  found =
    tiles.first_where(each => 0 <= x - each.left < each.size and 0 <= y - each.top < each.size)
  tile = found else panic("no tile has this pixel")
  at = (y - tile.top) * tile.size + x - tile.left
  "{tile.planes[band].pixels[at]} {letter_of(tile.planes[band].mask[at])}"
}

// Writes out each of a band's ground rows, from these tiles.
pub fn rows_of(tiler: Tiler, tiles: [Tile], band: Int = 0) -> List<Text> {
  List.filled_by(tiler.height(), y => {
    List.filled_by(tiler.width(), x => pixel_at(tiles, band, x, y)).join(", ")
  })
}

pub fn finished_rows(tiler: Tiler, band: Int = 0) -> List<Text> {
  rows_of(tiler, remaining_tiles(tiler), band)
}

// Has each sensor push its row 0, and writes out the ground row.
pub fn only_row(sensors: [Sensor], rows: [List<u16>], settings: Settings) -> Text {
  var tiler = Tiler(Camera { sensors }, settings)
  for sensor, samples in rows { _ = tiler.push_row(sensor, 0, 0, samples) }
  finished_rows(tiler).join("\n")
}
