test "programs are known by their suffix, at any depth" {
  expect is_program(
    each("a.bend", "A.BEND", "job 7/a.b.bend", "job/rejected/a.bend", "rejected.bend")
  )
}

test "hidden files, rejected programs and other files aren't programs" {
  expect not is_program(
    each("", ".bend", "._a.bend", ".trash/a.bend", "rejected/a.bend", "a.bend~")
  )
}

expect program_behind("job/a.bend") == "job/a.bend"
expect program_behind(crowning_file("job/a.bend")) == "job/a.bend"
expect program_behind("job/a.bend.reasons.txt") == "job/a.bend"
expect program_behind("a.crowning.json") is none
expect program_behind("a.reasons.txt") is none
expect program_behind("a.bend.crowning.json.reasons.txt") is none
expect program_behind("rejected/a.bend.reasons.txt") is none

expect numbered("job.1/a.bend", 1) == "job.1/a.bend"
expect numbered("job.1/a.BEND", 12) == "job.1/a.12.BEND"

test "the longest name leaves room for a reasons file once it's numbered" {
  longest = "é".repeat(125) + ".bend"
  expect reasons_file(numbered(longest, 1_000_000)).size <= 255
}

expect has_room_for_crowning("job/{"a".repeat(236)}.bend")
expect not has_room_for_crowning("job/{"a".repeat(237)}.bend")
expect has_room_for_reasons("job/{"a".repeat(238)}.bend")
expect not has_room_for_reasons("job/{"a".repeat(239)}.bend")

test "a name that isn't UTF-8 isn't cut while it has room" {
  // This is 70 Cyrillic letters, as Windows-1251 writes them.
  name = system.decode_file_name(concat([List.filled(70, u8(0xe0)), "-left.bend"]))
  expect numbered(name, 1) == name
}

test "whatever its bytes, a name loses only what's past the first 225, or a character across them" (
  piece: List<u8>,
  size: u8,
) {
  letters = piece.filter(byte => byte != '/') + [u8(each(0x61, 0xe0))]
  stem = List.filled_by(Int(size), at => letters[at % letters.size])
  name = numbered(system.decode_file_name(concat([stem, ".bend"])), 1)
  raw = system.encode_file_name(name) else panic("no file could have this name")
  kept = raw.strip_suffix(".bend") else panic("it lost its suffix")

  expect stem.starts_with(kept)
  expect if stem.size <= 225 { kept == stem } else { 222 <= kept.size <= 225 }
}
