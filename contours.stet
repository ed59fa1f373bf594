// Turns a lake's gridded soundings into depth contours, by marching squares.

pub module

import ./src/grid

pub type Grid = grid.Grid
pub type GridError = grid.GridError
