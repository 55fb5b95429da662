// Compares two tables that have no keys, by aligning both their rows and their columns.

pub module

import ./grid

pub type Grid<T: Owned> = grid.Grid<T>
pub type Ragged = grid.Ragged
