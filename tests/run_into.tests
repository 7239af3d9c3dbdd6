import copyfit { optional, required, sequence, text }
import ./helpers { advert }

test "copy in which an omission would turn a required price into another is refused" {
  part = sequence([required("Only £5"), optional(text(" for "), 1), text("2 pizzas")])
  expect advert(part) fails _
}
