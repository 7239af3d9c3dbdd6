import ./layout { TypeSize }
import ./part { Part }
import ./samples { Sample, compiled, plain }

// Returns the tables for a space ten columns wide, and where the code starts.
fn filled(part: Part, shift: Shift = 0) -> (Tables, Address) {
  Sample { code, grids, .. } = Sample.new(part, 10, 20)
  var plans = Plans.new(code)
  cell_count = plans.place(Scale { shift })
  (Tables.new(code, grids, plans, Scale { shift }, cell_count), code.start.to)
}

fn lines_by_lane(part: Part, shift: Shift = 0) -> List<Int> {
  (tables, start) = filled(part, shift)
  tables.row(start, 0).map(position => Int(position) >> width_bits)
}

fn optional(text: Str, penalty: Int) -> Part { :choice([(:text(text), 0), (:text(""), penalty)]) }

test "a row has the fewest lines for each penalty" {
  part: Part = :sequence([:text("Pizza"), optional(" and pasta", 3), optional(" delivered", 17)])
  expect lines_by_lane(part) == List.filled(3, 3) + List.filled(17, 2) + List.filled(12, 1)

  // Each penalty is rounded down to a whole lane.
  expect lines_by_lane(part, shift: 2) == List.filled(4, 2) + List.filled(12, 1)
}

test "a line may be filled exactly, and a word that's too wide for one needs too much" {
  expect lines_by_lane(:text("Rosa's own pizzeria's"))[0] == 2
  expect lines_by_lane(:text("Rosa's very pizzeria's"))[0] == 3
  expect lines_by_lane(:sequence([:text("Go "), optional("Wolverhampton", 1)]))[..2] == [8192, 1]
}

test "a word takes the shortest of its endings with it to a new line" {
  ending: Part = :choice([(:text("day"), 0), (:text("days"), 0)])
  expect lines_by_lane(:sequence([:text("Open Mon"), ending, :text(" to us")]))[0] == 3
}

test "a word that's too wide needs too much, however many pieces it's in" {
  middle: Part = :choice([(:text("-upon"), 0), (:text("-u"), 0)])
  expect lines_by_lane(:sequence([:text("Ross"), middle, :text("-Tyne")]))[0] == 8192
}

test "a curve has the least height for each penalty, in any size" {
  large = TypeSize { em: 2, line_height: 3 }
  inner: Part = :sequence([:text("Pizza"), optional(" pasta", 1)])
  (tables, start) = filled(:sequence([:sized([(large, 0), (plain, 2)], inner), :text("today")]))
  expect tables.station(start) == start
  expect tables.curve(start, Place {})[..5] == [7, 4, 3, 2, 2]
}

test "the less work is allowed, the greater the shift" {
  plans = Plans.new(compiled(:sequence(List.filled(4, optional("a", 1000)))).code)
  shifts = [10, 30, 300, 3000].map(work => plans.shift_within(work))
  expect shifts[0] is none and shifts[3] == 0
  expect shifts[1] is some(coarse) and shifts[2] is some(fine) and coarse > fine > 0
}
