import copyfit {
  EmptyChoice, Line, Space, TypeSize, abbreviated, choose, line_break, optional, sequence, sized,
  text,
}
import ./helpers { advert, best, plain }

const large = TypeSize { em: 3, line_height: 4 }
const medium = TypeSize { em: 2, line_height: 3 }

test "the type gets smaller if that costs less than changing the wording" {
  headline = sized([(large, 0), (medium, 2)], abbreviated("Big sale", "Sale", 3))
  expect best(headline, 16, 4) == ["Big sale (2)", "Sale (3)", "Sale (5)"]
  expect best(headline, 16, 8) == ["Big / sale", "Big sale (2)", "Sale (3)", "Sale (5)"]
}

test "a sized part has its own lines, and the size around it comes back afterward" {
  inner = sequence([text("b"), sized([(large, 0)], text("c")), text("d")])
  ad = advert(sequence([text("a"), sized([(medium, 0)], inner), text("e")]))
  expect ad.fit(Space { width: 99, height: 11 }) == :nothing_fits

  :found([version]) = ad.fit(Space { width: 99, height: 12 }) else panic("one version fits")
  expect version.lines == [
    Line { text: "a", size: plain },
    Line { text: "b", size: medium },
    Line { text: "c", size: large },
    Line { text: "d", size: medium },
    Line { text: "e", size: plain },
  ]
}

test "a branch that's higher by part of a line doesn't displace one with room on its line" {
  tight = TypeSize { em: 1, line_height: 2 }
  roomy = TypeSize { em: 1, line_height: 5 }
  higher = sequence([sized([(plain, 0)], text("a")), text("full ")])
  lower = sequence([sized([(tight, 0)], text("a")), text("b ")])
  part =
    sized([(roomy, 0)], sequence([choose([(higher, 0), (lower, 1)]), abbreviated("c", "d", 1)]))
  :found([version]) =
    advert(part).fit(Space { width: 4, height: 7 }, count: 1) else panic("one fits")
  expect version.lines.map(line => line.text) == ["a", "b c"]
}

test "a sized part needs a size" { expect advert(sized([], text("a"))) fails EmptyChoice {} }
