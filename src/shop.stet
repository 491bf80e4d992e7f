// What the shop has: one machine, its tooling and its materials. Programs only name these, so a
// programmer can't give a tool a higher rating than it has.
import json { Json }
import system
import ./crowning { Crowning }
import ./methods { Method }
import ./units { Factor, HemFactor, Length, Rating, SideLimit, TensileStrength }

// A program's material is looked up for every bend, and named under each if it's unknown. With no
// limit, one long name could keep the watcher busy for minutes, or use up the memory.
pub type Name = Text where it.size <= 200, "must be at most 200 bytes"

pub data Shop {
  machine: Machine,
  factors: Factors = Factors {},
  materials: Map<Name, Material>,
  punches: Map<Name, Punch>,
  dies: Map<Name, Die>,
}

pub Shop is Json

pub data Machine {
  bed_length_mm: Length,
  cylinder_spacing_mm: Length,
  max_t_per_m: Rating,
  max_left_t: SideLimit,
  max_right_t: SideLimit,
  crowning: Crowning,
}

pub data Material { tensile_mpa: TensileStrength }

// None has a default, since a guess that's too low would pass an overload.
pub data Factors { bottom: Factor? = none, coin: Factor? = none, hem: HemFactor? = none }

pub Factors is Json { null_is_none = false }

// Air bending needs none.
pub fn Factors.lacks(self, method: Method) -> Bool {
  match method {
    :air => false
    :bottom => @bottom is none
    :coin => @coin is none
    :hem => @hem is none
  }
}

// What a tool is made for.
pub type Methods = List<Method>
  where it.size > 0, "must have at least one method",
    it.all(method => it.count(other => other == method) == 1), "must not repeat a method"

const air_alone: Methods = [:air]

pub data Punch { max_t_per_m: Rating, methods: Methods = air_alone }

// `needs_whole_path` depends on how this message starts.
pub data Die { opening_mm: Length? = none, max_t_per_m: Rating, methods: Methods = air_alone }
  where opening_mm is not none or methods.all(method => method is :hem),
    "opening_mm is needed, unless the die is made for hemming alone"

pub Die is Json { null_is_none = false }

pub fn parse(contents: [u8]) -> Shop {
  json.decode_strict<Shop>(contents) catch e {
    fail if needs_whole_path(e) { e.with_logged_path(system.unquoted_line(e.path)) } else { e }
  }
}

// A message usually gives a line in place of a name that only the file has. That would leave an
// unknown factor unnamed, and for a die with no opening, it's the line of whatever comes next.
//
// Only its wording tells that mistake from a die's others, so the message in Die's `where` has to
// start with `opening_mm`. The tests of a missing opening in main.tests fail if it doesn't.
fn needs_whole_path(mistake: json.Error) -> Bool {
  mistake.path.starts_with("factors.")
    or mistake.path.contains(".methods")
    or "{mistake.reason}".starts_with("opening_mm")
}
