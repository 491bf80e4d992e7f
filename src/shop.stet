// What the shop has: one machine, its tooling and its materials. Programs only name these, so a
// programmer can't give a tool a higher rating than it has.
import json { Json }
import ./crowning { Crowning }
import ./units { Length, Rating, SideLimit, TensileStrength }

pub data Shop {
  machine: Machine,
  materials: Map<Text, Material>,
  punches: Map<Text, Punch>,
  dies: Map<Text, Die>,
}

pub Shop is Json

pub data Machine {
  bed_length_mm: Length,
  cylinder_spacing_mm: Length,
  max_t_per_m: Rating,
  max_left_t: SideLimit,
  max_right_t: SideLimit,
  crowning: Crowning,
}

pub data Material { tensile_mpa: TensileStrength }
pub data Punch { max_t_per_m: Rating }
pub data Die { opening_mm: Length, max_t_per_m: Rating }

pub fn parse(contents: [u8]) -> Shop { json.decode_strict<Shop>(contents) }
