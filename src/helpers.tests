import ./drawing
import ./grid { Pallet }
import ./layers { CartonSize, Layer }

const sizes: List<CartonSize> = [
  CartonSize { name: "small", width: 2, depth: 2 },
  CartonSize { name: "long", width: 3, depth: 2 },
]

pub fn drawn(rows: List<Text>) -> Layer {
  drawing.read(rows, Pallet { width: rows[0].size, depth: rows.size }, sizes)
}

// The drawings are from the bottom up.
pub fn stacked(drawings: List<List<Text>>) -> List<Frozen<Layer>> {
  drawings.map(rows => Frozen.of(drawn(rows)))
}
