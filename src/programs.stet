// A bend program, as a programmer writes it.
import json { Json }
import ./shop { Name }
import ./units { Length, Offset, Thickness }

pub data Program { material: Name, thickness_mm: Thickness, bends: Bends, note: Text? = none }

pub Program is Json

pub type Bends = List<Bend> where it.size > 0, "must have at least one bend"

// The offset has no default, since an off-centre bend that left it out would be checked as centred.
pub data Bend { length_mm: Length, offset_mm: Offset, punch: Name, die: Name, note: Text? = none }

// An unknown field is refused. It might ask for something that takes more force, such as coining.
pub fn parse(contents: [u8]) -> Program { json.decode_strict<Program>(contents) }
