// The quantities that the shop file and the programs give. They're exact decimals, so a load that's
// right at a limit can't be rounded past it. The ranges are far beyond any press brake, and are
// what shows that the arithmetic can't overflow.

pub type Millimetres = Decimal(3)
pub type Tonnes = Decimal(2)
pub type TonnesPerMetre = Decimal(2)

pub type Length = Millimetres where 1 <= it <= 100_000
pub type Thickness = Millimetres where 0.001 <= it <= 200

// From the middle of the bed to the middle of a bend. Left of it is negative.
pub type Offset = Millimetres where -100_000 <= it <= 100_000

// In megapascals.
pub type TensileStrength = Int where 1 <= it <= 10_000

pub type Rating = TonnesPerMetre where it > 0
pub type SideLimit = Tonnes where it > 0

// What a method's formula is multiplied by. Bottoming and coining never take less than air bending.
pub type Factor = Decimal(2) where 1 <= it <= 20
pub type HemFactor = Decimal(2) where 0.1 <= it <= 5
