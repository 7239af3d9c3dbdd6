// Long menus in the demo's font, whose every dish has its own sizes and optional wording. Lengths
// are in points, or in so many `units` to the point.
import copyfit { Advert, Part, Penalty, TypeSize, optional, sequence, sized, text }
import ../../demo/pizza

const toppings: List<(Text, Text)> = [
  (" Fresh basil", " and olive oil"),
  (" Ham", " from the farm"),
  (" Wild mushrooms", " in garlic"),
  (" Red onion", " cooked slowly"),
  (" Mozzarella", " made daily"),
]

pub fn points(em: Int, units: Int = 1) -> TypeSize {
  TypeSize { em: em * units, line_height: (em + 2) * units }
}

fn in_three_sizes(ems: [Int; 3], take part: Part, units: Int) -> Part {
  sized([(points(ems[0], units), 0), (points(ems[1], units), 3), (points(ems[2], units), 8)], part)
}

fn heading(dish: Int, units: Int = 1) -> Part {
  in_three_sizes([16, 14, 12], text("Pizza of the house no. {dish + 1}"), units)
}

fn body(take parts: List<Part>, units: Int = 1) -> Part {
  in_three_sizes([11, 10, 9], sequence(parts), units)
}

// The endings' penalties run from 1 to 9 and start again, on through the dishes.
fn phrases(dish: Int) -> Part {
  sequence(List.filled_by(toppings.size, i => {
    (topping, ending) = toppings[i]
    sequence([text(topping), optional(text(ending), Penalty(1 + (dish * toppings.size + i) % 9))])
  }))
}

pub fn plain_dishes(count: Int, units: Int = 1) -> Part {
  sequence(List.filled_by(count, dish => {
    sequence([heading(dish, units), body([phrases(dish)], units)])
  }))
}

// These have the same versions as plain dishes.
pub fn dishes_with_headings_inside(count: Int) -> Part {
  sequence(List.filled_by(count, dish => body([heading(dish), phrases(dish)])))
}

fn split_dish(dish: Int) -> Part { body([phrases(dish), heading(dish), phrases(dish)]) }

pub fn split_dishes(count: Int) -> Part { sequence(List.filled_by(count, split_dish)) }

// Three levels of sizes.
pub fn chefs_choices(count: Int) -> Part {
  body(List.filled_by(count, dish => sequence([text("Chef's choice"), split_dish(dish)])))
}

pub fn advert(part: Part, size: TypeSize = points(9)) -> Advert {
  Advert.new(part, pizza.sans_serif(), size)
}
