// What the shop has: one machine, its tooling and its materials. Programs only name these, so a
// programmer can't give a tool a higher rating than it has.
import json { Json }
import ./crowning { Crowning }
import ./units { Length, Rating, SideLimit, TensileStrength }

// A program's material is looked up for every bend, and named under each if it's unknown. With no
// limit, one long name could keep the watcher busy for minutes, or use up the memory.
pub type Name = Text where it.size <= 200, "must be at most 200 bytes"

pub data Shop {
  machine: Machine,
  materials: Map<Name, Material>,
  punches: Map<Name, Punch>,
  dies: Map<Name, Die>,
}

pub Shop is Json

pub data Machine {
  bed_length_mm: Length,
  cylinder_spacing_mm: Length,
  max_t_per_m: Rating,
  max_left_t: SideLimit,
  max_right_t: SideLimit,
  crowning: Crowning,
}

pub data Material { tensile_mpa: TensileStrength }
pub data Punch { max_t_per_m: Rating }
pub data Die { opening_mm: Length, max_t_per_m: Rating }

pub fn parse(contents: [u8]) -> Shop { json.decode_strict<Shop>(contents) }
