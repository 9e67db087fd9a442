// Draws flat map tiles as a road view that stretches to the horizon.

pub module

import ./src/camera
import ./src/frame
import ./src/grid
import ./src/markers
import ./src/problem
import ./src/style
import ./src/tiles

pub type Coordinate = grid.Coordinate

pub type Position = grid.Position
pub type OffMap = grid.OffMap
pub type Zoom = grid.Zoom
pub type TileId = grid.TileId
pub type Tiles = tiles.Tiles
pub type TileProblem = tiles.TileProblem
pub type Camera = camera.Camera
pub type Pin = markers.Pin
pub type ShownPin = markers.ShownPin
pub type Style = style.Style
pub type Frame = frame.Frame
pub type ScreenSize = camera.ScreenSize
pub type DrawProblem = problem.DrawProblem

// Draws one frame. To draw many, keep a Frame and call its `draw`, which reuses the memory.
pub fn render(
  tiles: Tiles,
  camera: Camera,
  width: Int,
  height: Int,
  pins: [Pin] = [],
  style: Style = Style {},
) -> Frame fails DrawProblem {
  var frame = Frame(width, height)
  frame.draw(tiles, camera, pins, style)
  frame
}
