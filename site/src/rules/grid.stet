// The squares of sky that crowns are shaded on, and the ways that a gust can push them.
import json { Json }

// The top left cell is at 0, 0. A gust can carry a crown to cells that are outside the frame.
pub data Cell { x: Int, y: Int }
pub Cell is Json

pub table Direction | dx: Int | dy: Int | arrow: Str {
  up                | 0       | -1      | "↑"
  right             | 1       | 0       | "→"
  down              | 0       | 1       | "↓"
  left              | -1      | 0       | "←"
}

pub Direction is Json

pub fn Cell.new(x: Int, y: Int) -> Cell { Cell { x, y } }

pub fn Cell.step(self, direction: Direction) -> Cell {
  claim match direction {
    :up => result.x == @x and result.y == @y - 1
    :right => result.x == @x + 1 and result.y == @y
    :down => result.x == @x and result.y == @y + 1
    :left => result.x == @x - 1 and result.y == @y
  }

  Cell(@x + direction.dx, @y + direction.dy)
}

// How many steps it takes to get to the other cell, where no step is diagonal.
pub fn Cell.distance(self, other: Cell) -> Int { (@x - other.x).abs() + (@y - other.y).abs() }

// What it is to share a side. Claims use this, since it can't overflow.
pub spec fn Cell.is_beside(self, other: Cell) -> Bool {
  (@x == other.x and (@y - other.y).abs() == 1) or (@y == other.y and (@x - other.x).abs() == 1)
}

pub fn Cell.shares_side(self, other: Cell) -> Bool {
  claim result == @is_beside(other)
  claim result == any direction: Direction { @step(direction) == other }

  @distance(other) == 1
}

// Whether the cell is in a square frame that's `side` cells across.
pub fn Cell.is_within(self, side: Int) -> Bool { 0 <= @x < side and 0 <= @y < side }
