// Turns copy into bytecode.
import ./abbreviation { Abbreviation, BlankAbbreviation, tidied }
import ./area { Area, is_least }
import ./bytecode { Address, Code, Edge, Field, Marks, Op, Program, Scope, Setting }
import ./font { Font, MissingGlyph }
import ./layout { TypeSize }
import ./nesting { Nesting }
import ./part { Part, Penalty }
import ./stops { join_onto }
import ./words { Run, Words }

// A choice with no alternatives would be reported as copy that doesn't fit.
pub data EmptyChoice {}

EmptyChoice is Shown {
  fn text(self) -> Text { "a choice needs at least one alternative" }
}

pub fn compile(part: Part, font: Font, size: TypeSize) -> Program {
  claim if succeeds { result.code.is_well_formed() }
  claim if succeeds {
    identical(result.font, font)
      and is_least(result.area.least, part, font, size, in_capitals: false)
  }

  code = Code { words: Words.new(font) }
  var fields = Set<Field>()
  validate(part, font, in_capitals: false, edit fields)

  program = Program {
    code,
    sizes: Set.of([size]),
    settings: [0],
    font,
    fields,
    area: Area.new(part, font, size),
  }

  var compiler = Compiler { program, op: Op { ends_line: true, action: :accept } }
  penalty = compiler.emit(part)
  compiler.program.code.start = Edge { to: compiler.seal(), penalty }
  compiler.program.code.nests = compiler.nesting.nests()
  drop_idle_joins(edit compiler.program.code)
  take compiler.program
}

// Reports the first fault in the copy, and lists its fields in order.
fn validate(part: Part, font: Font, in_capitals: Bool, edit fields: Set<Field>)
    fails BlankAbbreviation | EmptyChoice | MissingGlyph {
  match part {
    :text(_) | :required(_) => check_glyphs(part.printed(in_capitals), font)
    :required_field(name) => fields.add(Field { name })
    :field(name, approved) => {
      field = tidy_field(name, approved, in_capitals)

      // Head office should hear of a missing glyph now, and not a coordinator later.
      for abbreviation in field.abbreviations { _ = font.measure(abbreviation.short) }
      fields.add(field)
    }
    :line_break => {}
    :sequence(parts) => for inner in parts { validate(inner, font, in_capitals, edit fields) }
    :choice(alternatives) => {
      if alternatives.is_empty() { fail EmptyChoice {} }
      for (inner, _) in alternatives { validate(inner, font, in_capitals, edit fields) }
    }
    :sized(sizes, inner) => {
      if sizes.is_empty() { fail EmptyChoice {} }
      validate(inner, font, in_capitals, edit fields)
    }
    :breakable(inner) | :kept_together(inner) => validate(inner, font, in_capitals, edit fields)
    :capitals(inner) => validate(inner, font, in_capitals: true, edit fields)
  }
}

fn check_glyphs(text: Str, font: Font) fails MissingGlyph {
  for word in text.words() { _ = font.measure(word) }
}

fn tidy_field(name: Str, approved: [Abbreviation], in_capitals: Bool) -> Field
    fails BlankAbbreviation {
  abbreviations = approved.map(abbreviation => tidied(abbreviation, in_capitals))
  Field { name, abbreviations, in_capitals }
}

// The copy is compiled from its end. `op` is the earliest instruction so far, and it isn't added to
// the code while it can still take more text. It's to set `texts`, which has the last one first.
type Compiler {
  program: Program,
  op: Op,
  texts: List<Text> = [],
  scope: Scope = Scope {},
  nesting: Nesting = Nesting.new(),
  marks: Marks = Marks {},
  in_capitals: Bool = false,
}
  claim @program.code.is_well_formed() and (@op.ends_line or @op.action is not :enter | :leave)

// Puts a part ahead of what's been compiled. Returns the penalty that it has whatever is chosen,
// which the edge that leads to it has to charge.
fn Compiler.emit(edit self, part: Part) -> Size fails BlankAbbreviation | MissingGlyph {
  match part {
    :text(_) | :required(_) => @texts.push(part.printed(@in_capitals))
    :required_field(name) => @call(Field { name })
    :field(name, approved) => @call(tidy_field(name, approved, @in_capitals))
    :line_break => @end_line()
    :sequence(parts) => {
      var penalty: Size = 0
      for inner in reverse parts { penalty += @emit(inner) }
      return penalty
    }
    :choice(alternatives) => {
      (after, setting_count) = (@seal(), @program.settings.size)
      edges = alternatives.map(((inner, penalty)) => {
        @op = Op.jump_to(after)
        inner_penalty = @emit(inner)
        Edge { to: @seal(), penalty: penalty + inner_penalty }
      })

      if @program.settings.size > setting_count { @nesting.note_interruption() }
      return @choose(edges)
    }
    :sized(sizes, inner) => {
      after = @seal()

      // A size that's listed twice has one setting, so that branches can be seen to be the same.
      distinct = Set.of(sizes.map(((size, _)) => size))
      (outer, scope) = (@scope, @add_settings(distinct))
      @op = Op { ends_line: true, action: :leave, scope, next: Edge { to: after } }
      @scope = scope
      @nesting.open(scope.count)
      inner_penalty = @emit(inner)
      @scope = outer

      // Every size runs the same code, each with its own frame.
      body = @seal()
      @nesting.close()
      size_penalty = @choose(sizes.map(((size, penalty)) => {
        Edge { to: @enter(scope.first + position_of(size, distinct), body), penalty }
      }))

      @end_line()
      return size_penalty + inner_penalty
    }
    :breakable(inner) | :kept_together(inner) => {
      outer = @marks
      @change_marks(Marks {
        is_breakable: outer.is_breakable or part is :breakable(_),
        is_kept: outer.is_kept or part is :kept_together(_),
      })

      penalty = @emit(inner)
      @change_marks(outer)
      return penalty
    }
    :capitals(inner) => {
      outer = replace(edit @in_capitals, true)
      penalty = @emit(inner)
      @in_capitals = outer
      return penalty
    }
  }

  0
}

// Adds the instruction that's in hand, and returns its address. What comes before it jumps there.
fn Compiler.seal(edit self) -> Address fails MissingGlyph {
  var wording = @texts.pop() else ""
  for text in reverse @texts { join_onto(edit wording, text) }
  @op.run = @program.code.words.add(wording, @program.font)
  if not @op.run.is_empty() { @nesting.note_wording() }
  @op.marks = Marks { ..@marks, ends_kept: @op.marks.ends_kept }
  @texts.clear()
  address = @program.code.add(@op)
  @op = Op.jump_to(address)
  address
}

fn Compiler.change_marks(edit self, marks: Marks) fails MissingGlyph {
  if marks == @marks { return }

  _ = @seal()
  @op.marks.ends_kept = marks.is_kept and not @marks.is_kept
  @marks = marks
}

fn Compiler.end_line(edit self) fails MissingGlyph {
  if not @texts.is_empty() { _ = @seal() }
  @op.ends_line = true
}

fn Compiler.choose(edit self, alternatives: [Edge]) -> Size {
  (op, penalty) = @program.code.choice(alternatives)
  @op = op
  penalty
}

fn Compiler.add_settings(edit self, sizes: Set<TypeSize>) -> Scope {
  first = @program.settings.size
  for size in sizes {
    @program.sizes.add(size)
    @program.settings.push(position_of(size, @program.sizes))
  }

  Scope { first: Setting(first), count: u32(sizes.size) }
}

fn position_of(size: TypeSize, sizes: Set<TypeSize>) -> u32 {
  u32(sizes.position(size) else panic("the size has been added"))
}

fn Compiler.enter(edit self, setting: Setting, body: Address) -> Address {
  @program.code.add(Op {
    ends_line: true,
    action: :enter,
    operand: setting,
    scope: @scope,
    next: Edge { to: body },
  })
}

// A call sets no words of its own, and its run only says whether the field's first word is joined.
fn Compiler.call(edit self, field: Field) fails MissingGlyph {
  operand = u32(@program.fields.position(field) else panic("every field has been listed"))
  next = Edge { to: @seal() }
  @nesting.note_wording()
  @op = Op.jump_to(@program.code.add(Op {
    run: Run { is_joined: true },
    marks: @marks,
    action: :call,
    operand,
    next,
  }))
}

// Marks a run as starting a new word if no branch can reach it in the middle of one.
fn drop_idle_joins(edit code: Code) {
  proved require code.is_well_formed()
  claim code.is_well_formed()

  var may_be_in_word = List.filled(code.ops.size, false)
  for address in reverse 0..code.ops.size {
    edit op = code.ops[address]
    if not may_be_in_word[address] { op.run.is_joined = false }

    has_word = may_be_in_word[address] or not op.run.is_empty() or op.action is :call
    if has_word and not op.run.ends_word and not op.ends_line {
      may_be_in_word[op.next.to] = true
      if op.action is :fork { may_be_in_word[op.other.to] = true }
    }
  }
}
