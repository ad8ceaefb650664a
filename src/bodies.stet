// What can be moved on a truck.

import ./lever { Direction, Lever }
import ./truck { Inches, Pounds }

// A rear support that locks into a row of holes, and how many of them are left each way.
pub data Slider { hole_spacing: Inches, holes_forward: u16, holes_back: u16 }

// Cargo that can be moved `distance` inches in pieces of one weight, such as pallets, and how many
// of them can go each way.
pub data Cargo { piece: Pounds, distance: Inches, pieces_forward: u16, pieces_back: u16 }

// A trailer, or the bed of a straight truck.
pub data Body { lever: Lever, slider: Slider?, cargo: Cargo? }

pub fn Slider.holes(self, direction: Direction) -> Int {
  match direction {
    :forward => @holes_forward
    :back => @holes_back
  }
}

pub fn Cargo.pieces(self, direction: Direction) -> Int {
  match direction {
    :forward => @pieces_forward
    :back => @pieces_back
  }
}
