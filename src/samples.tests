// The files that several modules' tests share.
import json
import ./shop { Shop }

const shop_bytes: [u8] = embed "../example/shop.json"

pub fn shop_file() -> Text { shop_bytes.utf8_lossy() }
pub fn example_shop() -> Shop { shop.parse(shop_bytes) }

// The example shop file, with a `step_mm` that's written this way.
pub fn stepped_shop_file(step: Str) -> Text {
  shop_file().replace(`"mm_per_100_t": 0.6`, `"mm_per_100_t": 0.6, "step_mm": ` + step)
}

// The example shop with no factors or methods, as every shop file was before there were any.
pub const air_shop_file: [u8] = embed "../test/air_shop.json"

// A program that passes in the example shop, and one whose first and third bends don't.
pub const bracket: [u8] = embed "../example/bracket.bend"
pub const chute: [u8] = embed "../example/chute.bend"

// A bend as it's written. With no method, it has no such field.
pub fn bend_text(method: Str?, length: Int, punch: Str, die: Str, offset: Int = 0) -> Text {
  bend = json.object()
    .put("length_mm", length)
    .put("offset_mm", offset)
    .put("punch", punch)
    .put("die", die)
  (if method is some(name) { bend.put("method", name) } else { bend }).finish()
}

// Each bend has a line of its own, from line 2 on. `more` goes on the line after them.
pub fn program_text(material: Str, thickness: Str, bends: [Text], more: Str = "") -> Text {
  start = "\{\"material\": \"{material}\", \"thickness_mm\": {thickness}, \"bends\": ["
  "{start}\n{bends.join(",\n")}\n]{more}}"
}

// A metre of air bend. The example shop passes it with the die V24, and has neither V30 nor V99.
pub fn one_bend(die: Str) -> List<u8> {
  program_text("S235", "3", [bend_text(none, 1000, "straight", die)]).into_bytes()
}

// It passes in the example shop, with two bends that are bottomed and one that isn't.
pub fn bottomed_channel() -> Text {
  program_text("S235", "1.5", [
    bend_text("bottom", 2000, "straight", "V12"),
    bend_text("bottom", 3000, "straight", "V12"),
    bend_text("air", 2000, "straight", "V12"),
  ])
}
