// Why one pass over the copy finds required wording that's run into, just if some draft has any.
part of run_into

spec fn end_of(piece: Piece) -> End {
  if ends_in_word(piece.part, piece.printed()) { :in_word(piece.part) } else { :clear }
}

// The end of the last piece that isn't empty, if these follow `before`.
spec fn last_of(before: End, pieces: [Piece]) -> End {
  last = pieces.last() else return before
  if is_empty(last.part) { last_of(before, pieces[..pieces.size - 1]) } else { end_of(last) }
}

// Whether the wording is run into, if these follow `before`.
spec fn has_clash(wording: Wording, before: End, pieces: [Piece]) -> Bool {
  last = pieces.last() else return false
  earlier = pieces[..pieces.size - 1]
  has_clash(wording, before, earlier)
    or (last_of(before, earlier) is :in_word(neighbor)
      and begins_in_word(last.part, last.printed())
      and (is_marked_as(neighbor, wording) or is_marked_as(last.part, wording)))
}

// Whether the pieces may follow any that's no riskier than `before`, and end no riskier than `end`.
spec fn is_covered(pieces: [Piece], before: End, end: End) -> Bool {
  every other: End {
    if risk(other) <= risk(before) {
      risk(last_of(other, pieces)) <= risk(end)
        and every wording: Wording { not has_clash(wording, other, pieces) }
    }
  }
}

proof fn a_clash_is_a_run_into(wording: Wording, pieces: [Piece]) {
  decreases pieces.size

  claim has_clash(wording, :clear, pieces) == is_run_into(wording, pieces)

  if pieces.size > 0 {
    earlier = pieces[..pieces.size - 1]
    a_clash_is_a_run_into(wording, earlier)
    only_empty_pieces_follow_the_last(earlier)
  }
}

spec fn last_at(pieces: [Piece]) -> Int {
  last = pieces.last() else return -1
  if is_empty(last.part) { last_at(pieces[..pieces.size - 1]) } else { pieces.size - 1 }
}

proof fn only_empty_pieces_follow_the_last(pieces: [Piece]) {
  spec at = last_at(pieces)

  decreases pieces.size

  claim -1 <= at < pieces.size
    and every later in at + 1..pieces.size { is_empty(pieces[later].part) }
  claim if at < 0 {
    last_of(:clear, pieces) is :clear
  } else {
    last_of(:clear, pieces) == end_of(pieces[at]) and not is_empty(pieces[at].part)
  }

  if pieces.size > 0 { only_empty_pieces_follow_the_last(pieces[..pieces.size - 1]) }
}

spec fn may_end(part: Part, size: TypeSize, before: End, end: End, in_capitals: Bool) -> Bool {
  any picks: Picks {
    last_of(before, draft(part, picks, size, in_capitals)) == end
  }
}

spec fn may_end_first(
  parts: [Part],
  count: Int,
  size: TypeSize,
  before: End,
  end: End,
  in_capitals: Bool,
) -> Bool {
  any picks: Picks {
    last_of(before, draft_of_first(parts, count, picks, size, in_capitals)) == end
  }
}

spec fn may_clash(
  part: Part,
  size: TypeSize,
  before: End,
  wording: Wording,
  in_capitals: Bool,
) -> Bool {
  any picks: Picks {
    has_clash(wording, before, draft(part, picks, size, in_capitals))
  }
}

proof fn pieces_join(before: End, first: [Piece], second: [Piece]) {
  spec middle = last_of(before, first)

  decreases second.size

  claim last_of(before, first + second) == last_of(middle, second)
  claim every wording: Wording {
    has_clash(wording, before, first + second)
      == (has_clash(wording, before, first) or has_clash(wording, middle, second))
  }

  if second.size > 0 { pieces_join(before, first, second[..second.size - 1]) }
}

// What's true of a sequence's next part, after `last`, is true of the sequence so far.
proof fn a_part_carries_on(
  part: Part,
  parts: [Part],
  done: Int,
  before: End,
  last: End,
  in_capitals: Bool,
) {
  require part is :sequence(own) and own == parts and 0 <= done < parts.size

  claim every size: TypeSize {
    every picks: Picks {
      every end: End {
        if is_covered(draft_of_first(parts, done, picks, size, in_capitals), before, last)
            and is_covered(draft(parts[done], picks.at(done), size, in_capitals), last, end) {
          is_covered(draft_of_first(parts, done + 1, picks, size, in_capitals), before, end)
        }
      }
    }
  } by {
    covers_join(
      draft_of_first(parts, done, picks, size, in_capitals),
      draft(parts[done], picks.at(done), size, in_capitals),
      before,
      last,
      end,
    )
  }

  claim every size: TypeSize {
    every first: Picks {
      every next: Picks {
        if last_of(before, draft_of_first(parts, done, first, size, in_capitals)) == last {
          may_end_first(
            parts,
            done + 1,
            size,
            before,
            last_of(last, draft(parts[done], next, size, in_capitals)),
            in_capitals,
          )
            and every wording: Wording {
              if has_clash(wording, last, draft(parts[done], next, size, in_capitals)) {
                may_clash(part, size, before, wording, in_capitals)
              }
            }
        }
      }
    }
  } by {
    both = Picks { inner: range_list(0, done).map(i => first.at(i)) + [next] }
    only_earlier_picks_matter(parts, done, first, both, size, in_capitals)
    prove both.at(done) == next
    pieces_join(
      before,
      draft_of_first(parts, done, both, size, in_capitals),
      draft(parts[done], next, size, in_capitals),
    )
    a_clash_lasts(parts, done + 1, both, size, before, in_capitals)
    prove draft(part, both, size, in_capitals)
      == draft_of_first(parts, parts.size, both, size, in_capitals)
  }
}

proof fn covers_join(first: [Piece], second: [Piece], before: End, middle: End, end: End) {
  require is_covered(first, before, middle) and is_covered(second, middle, end)

  claim is_covered(first + second, before, end)

  prove every other: End {
    if risk(other) <= risk(before) {
      risk(last_of(other, first + second)) <= risk(end)
        and every wording: Wording { not has_clash(wording, other, first + second) }
    }
  } by {
    pieces_join(other, first, second)
  }
}

proof fn only_earlier_picks_matter(
  parts: [Part],
  count: Int,
  a: Picks,
  b: Picks,
  size: TypeSize,
  in_capitals: Bool,
) {
  require 0 <= count <= parts.size and every i in 0..count { a.at(i) == b.at(i) }

  claim draft_of_first(parts, count, a, size, in_capitals)
    == draft_of_first(parts, count, b, size, in_capitals)

  if count > 0 {
    only_earlier_picks_matter(parts, count - 1, a, b, size, in_capitals)
  }
}

proof fn a_clash_lasts(
  parts: [Part],
  count: Int,
  picks: Picks,
  size: TypeSize,
  before: End,
  in_capitals: Bool,
) {
  require 0 <= count <= parts.size
  decreases parts.size - count

  claim every wording: Wording {
    if has_clash(wording, before, draft_of_first(parts, count, picks, size, in_capitals)) {
      has_clash(wording, before, draft_of_first(parts, parts.size, picks, size, in_capitals))
    }
  }

  if count < parts.size {
    pieces_join(
      before,
      draft_of_first(parts, count, picks, size, in_capitals),
      draft(parts[count], picks.at(count), size, in_capitals),
    )
    a_clash_lasts(parts, count + 1, picks, size, before, in_capitals)
  }
}

proof fn an_alternative_may_be_taken(
  part: Part,
  alternatives: [(Part, Penalty)],
  number: Int,
  before: End,
  in_capitals: Bool,
) {
  require part is :choice(own) and own == alternatives and 0 <= number < alternatives.size

  claim every size: TypeSize {
    every inner: Picks {
      may_end(
        part,
        size,
        before,
        last_of(before, draft(alternatives[number].0, inner, size, in_capitals)),
        in_capitals,
      )
        and every wording: Wording {
          if has_clash(wording, before, draft(alternatives[number].0, inner, size, in_capitals)) {
            may_clash(part, size, before, wording, in_capitals)
          }
        }
    }
  } by {
    prove draft(part, Picks { number, inner: [inner] }, size, in_capitals)
      == draft(alternatives[number].0, inner, size, in_capitals)
  }
}

proof fn a_sized_part_stands_apart(
  part: Part,
  sizes: [(TypeSize, Penalty)],
  inner: Part,
  before: End,
  in_capitals: Bool,
) {
  require part is :sized(own_sizes, own) and own_sizes == sizes and own == inner

  claim every size: TypeSize {
    every picks: Picks {
      every other: End {
        last_of(other, draft(part, picks, size, in_capitals)) is :clear and every wording: Wording {
          has_clash(wording, other, draft(part, picks, size, in_capitals)) == has_clash(
            wording,
            :clear,
            draft(inner, picks.at(0), picks.size_among(sizes) else size, in_capitals),
          )
        }
      }
    }
  } by {
    line_breaks_keep_apart(
      other,
      draft(inner, picks.at(0), picks.size_among(sizes) else size, in_capitals),
      size,
    )
  }

  claim every size: TypeSize {
    every picks: Picks {
      every wording: Wording {
        if has_clash(
          wording,
          :clear,
          draft(inner, picks, Picks {}.size_among(sizes) else size, in_capitals),
        ) {
          may_clash(part, size, before, wording, in_capitals)
        }
      }
    }
  } by {
    prove has_clash(wording, before, draft(part, Picks { inner: [picks] }, size, in_capitals))
  }
}

proof fn line_breaks_keep_apart(before: End, pieces: [Piece], size: TypeSize) {
  spec line_break = Piece { part: :line_break, size }
  spec all = [line_break] + pieces + [line_break]

  claim last_of(before, all) is :clear
  claim every wording: Wording {
    has_clash(wording, before, all) == has_clash(wording, :clear, pieces)
  }

  pieces_join(before, [line_break], pieces)
}
