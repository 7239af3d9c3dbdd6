import copyfit {
  Abbreviation, Part, Space, abbreviated, choose, field, line_break, optional, required,
  required_field, sequence, sized, text,
}
import ./helpers { advert, best, plain }

fn address() -> Part {
  field("address", [Abbreviation { full: "Street", short: "St.", penalty: 1 }])
}

fn versions(take parts: List<Part>, detail: Str = "") -> List<Text> {
  best(sequence(parts), 30, 2, [("address", copy detail)])
}

test "an abbreviation shares its stop with the end of the sentence, and is measured that way" {
  part = sequence([address(), text(". Open")])
  details: List<(Text, Text)> = [("address", "High Street")]
  expect best(part, 17, 1, details) == ["High Street. Open", "High St. Open (1)"]
  expect best(part, 13, 1, details) == ["High St. Open (1)"]
  expect advert(part).fit(Space { width: 12, height: 1 }, Map.of_pairs(details)) == :nothing_fits
}

test "it does inside a detail too, where the other stops stay as typed" {
  expect versions([address()], "High Street. Ely..") == ["High Street. Ely..", "High St. Ely.. (1)"]
}

test "a stop is shared across parts that are omitted or empty" {
  expect versions([abbreviated("Saturday", "Sat.", 1), optional(text(", noon"), 2), text(".")])
    == ["Saturday, noon.", "Sat., noon. (1)", "Saturday. (2)", "Sat. (3)"]
  expect versions([text("Est."), address(), text("."), text(".")]) == ["Est."]
}

test "choices that are printed alike are one version" {
  expect versions([choose([(text("Sat."), 1), (text("Sat"), 2)]), text(".")]) == ["Sat. (1)"]
}

test "required wording may share its stop" {
  expect versions([required("Rosa Ltd."), required(". Terms apply")]) == ["Rosa Ltd. Terms apply"]
  expect versions([text("www."), required_field("address"), text(".")], ".rosa.") == ["www.rosa."]
}

test "only one stop is shared, and no other mark is" {
  expect versions([text("Est."), text("...")]) == ["Est..."]

  mark = each(",", "!", "…", "。")
  expect versions([text("Est{mark}"), text(mark)]) == ["Est{mark}{mark}"]
}

test "a space, a line break or the edge of a sized part keeps stops apart" {
  expect versions([text("Est."), text(" .")]) == ["Est. ."]
  expect versions([text("Est."), line_break(), text(".")]) == ["Est. / ."]
  expect best(sequence([text("Est."), sized([(plain, 0)], text(".")), text(".")]), 30, 3)
    == ["Est. / . / ."]
}

test "a stop that's shared takes no room, even in a space that's otherwise full" {
  expect best(sequence([text("Est."), text(".")]), 4, 1) == ["Est."]
}

test "there may be a trillion ways to share one stop" {
  expect versions([text("Est.")] + List.filled(40, optional(text("."), 1))) == ["Est."]
}
