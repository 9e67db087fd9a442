// Draws flat map tiles as a road view that stretches to the horizon.
//
// Keep a Tiles and a Frame. For each picture, call the frame's `draw` with a Camera, show its
// `pixels`, and start fetching the first few tiles in its `fetch`. `put` each one as it arrives.

pub module

must only panic explicitly

import ./src/camera
import ./src/frame
import ./src/grid
import ./src/pins
import ./src/problem
import ./src/route
import ./src/style
import ./src/tiles

pub type Position = grid.Position
pub type Coordinate = grid.Coordinate
pub type OffMap = grid.OffMap

pub type Tiles = tiles.Tiles
pub type TileId = grid.TileId
pub type Zoom = grid.Zoom
pub type TileProblem = tiles.TileProblem

pub type Camera = camera.Camera
pub type Pin = pins.Pin
pub type Style = style.Style

pub type Route = route.Route
pub type RouteProblem = problem.RouteProblem

pub type Frame = frame.Frame
pub type ScreenSize = camera.ScreenSize
pub type ShownPin = pins.ShownPin
pub type DrawProblem = problem.DrawProblem

// Draws one frame. To draw many, keep a Frame and call its `draw`, which reuses the memory.
pub fn render(
  tiles: Tiles,
  camera: Camera,
  width: Int,
  height: Int,
  pins: [Pin] = [],
  style: Style = Style {},
) -> Frame fails DrawProblem {
  var frame = Frame(width, height)
  frame.draw(tiles, camera, pins, style)
  frame
}
