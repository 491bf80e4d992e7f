// The files that several modules' tests share.
import io
import ./shop { Shop }

const shop_bytes: [u8] = embed "../example/shop.json"

pub fn shop_file() -> Text { shop_bytes.utf8_lossy() }
pub fn example_shop() -> Shop { shop.parse(shop_bytes) }

// The example shop with no factors or methods, as every shop file was before there were any.
pub const air_shop_file: [u8] = embed "../test/air_shop.json"

// A program that passes in the example shop, and one whose first and third bends don't.
pub const bracket: [u8] = embed "../example/bracket.bend"
pub const chute: [u8] = embed "../example/chute.bend"

// Every file below drop/, in order.
pub fn dropped_files() -> List<Text> {
  entries = io.walk("drop", _ => true)
  entries.filter(entry => entry.stat.kind is not :folder).map(entry => entry.name).sorted()
}
