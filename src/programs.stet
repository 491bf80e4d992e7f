// A bend program, as a programmer writes it.
import format
import json { Json }
import scan
import ./methods { Method }
import ./shop { Name }
import ./units { Length, Offset, Thickness }

pub data Program { material: Name, thickness_mm: Thickness, bends: List<Entry> }

// A bend that can't be read keeps its place, with a line that gives its first mistake.
pub type Entry = sound(Bend) | mistaken(line: Text)

// The offset has no default, since an off-centre bend that left it out would be checked as centred.
pub data Bend {
  length_mm: Length,
  offset_mm: Offset,
  punch: Name,
  die: Name,
  method: Method = :air,
  note: Text? = none,
}

pub Bend is Json

const bend_fields = format.names_of<Bend, json.Format>()

// A program that has no mistake at all.
data Flawless { material: Name, thickness_mm: Thickness, bends: Bends, note: Text? = none }

Flawless is Json

const program_fields = format.names_of<Flawless, json.Format>()

type Bends = List<Bend> where it.size > 0, "must have at least one bend"

// A file that can't be checked bend by bend, with the one mistake that it's rejected for.
pub data Unreadable { why: Text, is_broken_json: Bool = false }

// A file with more is hardly a program.
const max_mistaken_bends = 100

pub fn parse(contents: [u8]) -> Program fails Unreadable {
  // A file that has any mistake either can't be read or has a mistaken bend, so it never passes.
  claim if parse_flawless failed _ {
    fails or any entry in result.bends { entry is :mistaken(_) }
  }

  // One that has none is read just as it's written.
  claim every parse_flawless(source) returned written {
    source == contents
      and succeeds
      and result.material == written.material
      and result.thickness_mm == written.thickness_mm
      and result.bends.size == written.bends.size
      and every at, bend in written.bends { result.bends[at] == :sound(bend) }
  }

  claim parse_flawless(contents) called

  written = parse_flawless(contents) catch e { return parse_bend_by_bend(contents, e) }
  Program {
    material: written.material,
    thickness_mm: written.thickness_mm,
    bends: written.bends.map(bend => Entry.sound(bend)),
  }
}

// An unknown field is refused. It might ask for more force, as a misspelled `method` would.
fn parse_flawless(contents: [u8]) -> Flawless { json.decode_strict<Flawless>(contents) }

// `first` is the first mistake in the file, wherever that is.
fn parse_bend_by_bend(contents: [u8], first: json.Error) -> Program fails Unreadable {
  claim if succeeds {
    any entry in result.bends { entry is :mistaken(_) }
  }

  // The first mistake may hide that the file isn't JSON at all, so that's asked by itself.
  text = contents.utf8() else fail Unreadable { why: "must be JSON in UTF-8", is_broken_json: true }
  _ = json.decode<json.RawJson>(contents) catch e {
    fail Unreadable { why: with_line(text, e, "{e}"), is_broken_json: true }
  }

  (outline, written_bends) = set_bends_aside(text.trim_prefix("\u{feff}"))
  rest = json.decode_strict<Flawless>(outline) catch e {
    fail Unreadable { why: with_line(outline, e, describe(outline, program_fields, e)) }
  }

  var items = json.Parts.of(written_bends), bends = List<Entry>(), mistakes = List<Text>()
  while mistakes.size <= max_mistaken_bends and items.next_item() is some(item) {
    entry = parse_bend(item)
    if entry is :mistaken(line) { mistakes.push("bend {bends.size + 1}: {line}") }
    bends.push(entry)
  }

  // Even if no bend turns out to have the mistake, the file has one.
  if not 1 <= mistakes.size <= max_mistaken_bends {
    fail Unreadable { why: with_line(text, first, mistakes.first() else "{first}") }
  }

  Program { material: rest.material, thickness_mm: rest.thickness_mm, bends }
}

// Returns the program with one sound bend in place of its own, and then its own. Any mistake that's
// left is outside the bends, and is on the same line as before.
fn set_bends_aside(text: Str) -> (Text, Str) {
  var members = json.Parts.of(text)
  while members.next_member() is some((name, value)) {
    var items = json.Parts.of(value)
    if name != "bends" or not value.starts_with("[") or items.next_item() is none { continue }

    after = text.last_bytes(members.bytes_left())
    before = text.trim_suffix(after).trim_suffix(value)
    line_breaks = "\n".repeat(value.count("\n"))
    return ("{before}[{stand_in}{line_breaks}]{after}", value)
  }

  (text, "[]")
}

const stand_in = `{"length_mm": 1, "offset_mm": 0, "punch": "", "die": ""}`

fn parse_bend(written: Str) -> Entry {
  if not written.starts_with("\{") { return :mistaken("it must be an object") }
  Entry.sound(json.decode_strict<Bend>(written)) catch e {
    :mistaken(describe(written, bend_fields, e))
  }
}

// Says what's wrong with an object, and names the field if there is one.
fn describe(object: Str, fields: [Str], mistake: json.Error) -> Text {
  if mistake.cause is :missing { return "{mistake}" }

  // The error's own copy of a name may be cut short or spelled another way, so it's found by place.
  offset = mistake.offset else return "{mistake}"
  var members = json.Parts.of(object)
  while members.next_member() is some((name, _)) {
    if members.bytes_left() >= object.size - offset { continue }
    if fields.has(name) { return "{json.quote(name)}: {mistake.reason}" }
    if Name.of(name) is none { return "an unknown field has a name of over 200 bytes" }

    // The JSON reader only gives its suggestion in its message, so this depends on that wording. If
    // it changes, the hint is lost, and the `misspelled` cases in reports.tests fail.
    hint = "{mistake.reason}".cut_text("Did you mean").1.map(rest => ". Did you mean{rest}")
    return "unknown field {json.quote(name)}{hint else ""}"
  }

  "{mistake}"
}

fn with_line(text: Str, mistake: json.Error, why: Str) -> Text {
  offset = mistake.offset else return why
  "Line {scan.position(text, offset).line}: {why}"
}
