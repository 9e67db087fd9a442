// Draws flat map tiles as a road view that stretches to the horizon.

pub module

import ./src/camera
import ./src/grid
import ./src/tiles

pub type Coordinate = grid.Coordinate

pub type Position = grid.Position
pub type OffMap = grid.OffMap
pub type Zoom = grid.Zoom
pub type TileId = grid.TileId
pub type Tiles = tiles.Tiles
pub type TileProblem = tiles.TileProblem
pub type Camera = camera.Camera
pub type CameraProblem = camera.CameraProblem
