// Reads the rows under each `layer` line as a layer, and places a mistake in them by its line and
// column in the plan.
import ../drawing
import ../grid { Pallet }
import ../layers { CartonSize, Layer }
import ./lines { Line, PlanError }

pub data Drawing { heading: Line, rows: List<Line> }

spec fn Drawing.is_lined_up(self) -> Bool {
  every row in @rows { row.indent == @rows[0].indent }
}

fn Drawing.read(self, pallet: Pallet, sizes: [CartonSize]) -> Layer {
  claim if succeeds {
    result.is_made_for(pallet, sizes) and result.cartons.size > 0
  }

  claim if succeeds {
    @is_lined_up() and drawing.is_picture_of(@rows.map(row => row.text), result)
  }

  // A correct drawing with a carton in it is never refused.
  claim every meant: Layer {
    if drawing.is_meant(meant, @rows.map(row => row.text), pallet, sizes)
        and meant.cartons.size > 0
        and @is_lined_up() {
      succeeds
    }
  }

  if @rows.size != pallet.depth {
    fail @heading.error(
      "this drawing is {@rows.size} deep, but the pallet is {pallet.depth} deep. "
        + "A drawing runs to the next blank line"
    )
  }

  if @rows.first_where(row => row.indent != @rows[0].indent) is some(shifted) {
    fail shifted.error(
      "this row isn't indented just like the drawing's first row. Draw '.' where there's no carton"
    )
  }

  layer = drawing.read(@rows.map(row => row.text), pallet, sizes) catch e {
    row = @rows[e.square.y]
    fail PlanError {
      line: row.number,
      column: row.indent.size + e.square.x + 1,
      message: e.message,
    }
  }

  if layer.cartons.is_empty() { fail @heading.error("this layer has no cartons") }
  layer
}

pub fn read_all(
  drawings: Map<Text, Drawing>,
  pallet: Pallet,
  sizes: [CartonSize],
) -> Map<Text, Frozen<Layer>> {
  // Each name gets the layer that's drawn under it.
  claim if succeeds {
    every name, layer in result {
      layer.is_made_for(pallet, sizes)
        and layer.cartons.size > 0
        and drawings.get(name) is some(picture)
        and drawing.is_picture_of(picture.rows.map(row => row.text), layer)
    }
  }

  var drawn = Map<Text, Frozen<Layer>>()
  for name, picture in drawings { drawn[name] = Frozen.of(picture.read(pallet, sizes)) }
  drawn
}
