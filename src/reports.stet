// Turns the bytes of a program into the text of its crowning file or its reasons file.
import codec
import json { Json }
import sha256
import ./limits { Violation }
import ./methods { Method }
import ./programs { Program }
import ./shop { Shop }
import ./units { Millimetres, Tonnes, TonnesPerMetre }
import ./verdicts { PassedBend, FailedBend }

pub type Report = crowning(text: Text, is_limited: Bool) | reasons(text: Text, is_broken_json: Bool)

// The hash ties the values to one version of the program, which may be changed while no watcher is
// running.
pub data CrowningFile { program_sha256: Text, bends: List<CrowningRow> }

pub CrowningFile is Json

pub data CrowningRow {
  bend: Int,
  method: Method?,
  crowning_mm: Millimetres,
  warning: Text?,
  t_per_m: TonnesPerMetre,
  left_t: Tonnes,
  right_t: Tonnes,
}

// The row has its bend's own method, unless that's air, its own loads, and the closest value that
// the machine has to what they need. It warns, and says what's needed, if and only if that's
// outside the machine's range.
spec fn is_right_row(in_shop: Shop, program: Program, row: CrowningRow) -> Bool {
  opaque
  some(:sound(bend)) = program.bends.get(row.bend - 1) else return false
  load = limits.load_of(in_shop, program, bend) else return false
  crowning = in_shop.machine.crowning
  needed = crowning.needed_for(load.force)

  (row.method else :air) == bend.method
    and row.method != :air
    and row.t_per_m == load.per_metre
    and row.left_t == load.left
    and row.right_t == load.right
    and row.crowning_mm == crowning.setting_for(needed)
    and if crowning.min_mm <= needed <= crowning.max_mm {
      row.warning is none
    } else {
      row.warning == range_warning(needed)
    }
}

spec fn names_each_failed_bend(in_shop: Shop, program: Program, text: [u8]) -> Bool {
  every at, bend in program.bends {
    verdicts.passes(in_shop, program, bend) or text.contains("\nBend {at + 1}:\n")
  }
}

pub fn report_on(in_shop: Shop, contents: [u8]) -> Report {
  // A program gets a crowning file if and only if it can be read and all its bends pass.
  claim (result is :crowning(_, _)) == any programs.parse(source) returned program {
    source == contents and every bend in program.bends { verdicts.passes(in_shop, program, bend) }
  }

  // The values that the file's text gives are within the machine's range.
  claim if result is :crowning(text, _) {
    json.try_decode<CrowningFile>(text) is some(file) and every row in file.bends {
      in_shop.machine.crowning.min_mm <= row.crowning_mm <= in_shop.machine.crowning.max_mm
    }
  }

  // With a step, each of them is a whole number of steps.
  claim if result is :crowning(text, _) and in_shop.machine.crowning.step_mm is some(step) {
    json.try_decode<CrowningFile>(text) is some(file)
      and every row in file.bends { row.crowning_mm.units % step.units == 0 }
  }

  // The log is told of limited crowning if and only if a row has a warning.
  claim if result is :crowning(text, is_limited) {
    json.try_decode<CrowningFile>(text) is some(file)
      and is_limited == file.bends.any(row => row.warning is not none)
  }

  // The text gives the hash of these bytes, and the right row for each of their bends, in order.
  claim if result is :crowning(text, _) {
    json.try_decode<CrowningFile>(text) is some(file)
      and file.program_sha256 == codec.hex(sha256.sha256(contents))
      and any programs.parse(source) returned program {
        source == contents
          and file.bends.size == program.bends.size
          and every at, row in file.bends {
            row.bend == at + 1 and is_right_row(in_shop, program, row)
          }
      }
  }

  // Reasons are only given for these bytes' own mistake, or else they list what `judge` found.
  claim if result is :reasons(text, is_broken_json) {
    (any programs.parse(source) failed mistake {
      source == contents
        and text == refusal(mistake.why)
        and is_broken_json == mistake.is_broken_json
    })
      or (any programs.parse(source) returned program {
        source == contents
          and verdicts.judge(in_shop, program) is :rejected(failed_bends)
          and text.bytes == listing(program, failed_bends)
          and not is_broken_json
      })
  }

  // Whoever reads the reasons finds every bend that failed in them.
  claim if result is :reasons(text, _) {
    every programs.parse(_) returned program { names_each_failed_bend(in_shop, program, text) }
  }

  program = programs.parse(contents) catch e { return :reasons(refusal(e.why), e.is_broken_json) }

  match verdicts.judge(in_shop, program) {
    :accepted(passed) => {
      file = CrowningFile {
        program_sha256: codec.hex(sha256.sha256(contents)),
        bends: passed.map(crowning_row),
      }

      :crowning(json.pretty(json.encode(file)) + "\n", passed.any(bend => bend.is_limited))
    }
    :rejected(failed_bends) =>
      :reasons(list_failed_bends(program, failed_bends), is_broken_json: false)
  }
}

// What any crowning file has, whichever shop file or version of the watcher it came from.
data Heading { program_sha256: Text }

Heading is Json

pub fn is_about(crowning: [u8], program: [u8]) -> Bool {
  heading = json.decode<Heading>(crowning) catch _ { return false }
  heading.program_sha256 == codec.hex(sha256.sha256(program))
}

// The reasons file for something that couldn't be checked bend by bend.
pub fn refusal(why: Str) -> Text {
  "Rejected: this can't be checked as a bend program.\n\n{why}\n"
}

fn crowning_row(passed: PassedBend) -> CrowningRow {
  CrowningRow {
    bend: passed.number,
    method: if passed.method is :air { none } else { passed.method },
    crowning_mm: passed.crowning_mm,
    warning: if passed.is_limited { range_warning(passed.needed_mm) } else { none },
    t_per_m: passed.load.per_metre,
    left_t: passed.load.left,
    right_t: passed.load.right,
  }
}

fn range_warning(needed: Millimetres) -> Text {
  "needs {needed} mm, which is outside the machine's range"
}

// A bend's part of the reasons file: its number, and then a line for its mistake or for each
// reason.
spec fn section(program: Program, entry: FailedBend) -> [u8] {
  "\nBend {entry.number}:\n".bytes + match entry.fault {
    :mistake(line) => "  {line}\n".bytes
    :violations(bend, violations) =>
      violations.flat_map(reason => "  {describe(program, bend, reason)}\n".bytes)
  }
}

spec fn listing(program: Program, failed_bends: [FailedBend]) -> [u8] {
  summary(program, failed_bends.size).bytes
    + failed_bends.flat_map(entry => section(program, entry))
}

fn summary(program: Program, failed: Int) -> Text {
  "Rejected: {failed.with_commas()} of {program.bends.size.with_noun("bend", "bends")} failed.\n"
}

fn list_failed_bends(program: Program, failed_bends: [FailedBend]) -> Text {
  claim result.bytes == listing(program, failed_bends)
  claim every entry in failed_bends { result.contains("\nBend {entry.number}:\n") }

  var text = summary(program, failed_bends.size)
  for entry in failed_bends {
    text.add("\nBend {entry.number}:\n")
    match entry.fault {
      :mistake(line) => text.add("  {line}\n")
      :violations(bend, violations) => for violation in violations {
        text.add("  {describe(program, bend, violation)}\n")
      }
    }
  }

  text
}

// Names are quoted, so that one with a line break in it can't pass for another reason.
fn describe(program: Program, bend: programs.Bend, violation: Violation) -> Text {
  match violation {
    :unknown_material => "the shop has no material {json.quote(program.material)}"
    :unknown_punch => "the shop has no punch {json.quote(bend.punch)}"
    :unknown_die => "the shop has no die {json.quote(bend.die)}"
    :no_factor => "the shop has no factor for {bend.method.title}"
    :unsuited_punch => "punch {json.quote(bend.punch)} isn't made for {bend.method.title}"
    :unsuited_die => "die {json.quote(bend.die)} isn't made for {bend.method.title}"
    :off_the_bed => "it runs past the end of the bed"
    :over_rating(part, load, rating) => {
      rated = match part {
        :punch => "punch {json.quote(bend.punch)}"
        :die => "die {json.quote(bend.die)}"
        :machine => "the machine"
      }

      "it takes {load} t/m, and {rated} is rated for {rating} t/m"
    }
    :over_side_limit(side, load, limit) =>
      "it puts {load} t on the {side.name} side, whose limit is {limit} t"
    :would_pass_as_air => "it would pass as an air bend"
  }
}
