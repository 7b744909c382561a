// The share of its squares that a plan asks of each size of carton.
import ./grid { area_of }
import ./layers { Carton }

pub type Percent = Int where 0 <= it <= 100

// A plan's `minimum` lines of one kind. Those for one size go by its name.
pub data Minimums { for_all: Percent? = none, by_size: Map<Text, Percent> = Map() }

pub fn Minimums.is_empty(self) -> Bool { @for_all is none and @by_size.is_empty() }

// A size's own minimum replaces the one for all sizes. Exactly the minimum is enough.
pub spec fn Minimums.is_missed(self, carton: Carton, squares: Int) -> Bool {
  if @by_size.get(carton.size.name) is some(own) {
    squares * 100 < own * area_of(carton.outline)
  } else {
    @for_all is some(general) and squares * 100 < general * area_of(carton.outline)
  }
}

// The fewest squares that are enough. Having no minimum asks no more than 0% does.
pub fn Minimums.needed(self, carton: Carton) -> Int {
  claim every squares: Int {
    if squares >= 0 { (squares < result) == @is_missed(carton, squares) }
  }

  percent = (@by_size.get(carton.size.name) else @for_all) else 0
  (carton.outline.area() * percent).ceil_div(100)
}
