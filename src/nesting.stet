// When a `sized` part ends, a branch goes back to the size of the one around it. So the room that
// the rest of the copy needs depends on the settings on the branch's stack. Its context is a number
// that has a digit for each of those, and the forecast has curves for each context.
import ./bytecode { Setting }

// Each context adds to the forecast's work. Past this many, the outer parts have no digit, and the
// forecast supposes that they go back to whichever size suits it.
const max_contexts = 64

pub type Context = u32

// What a setting adds to the context of the parts inside it. `base` is the number of its part's
// settings, or 1 if they aren't told apart. That part can itself be in so many `contexts`.
pub data Nest { digit: u32 = 0, base: u32 = 1, contexts: u32 = 1 } where digit < base

// The context inside a setting, and back out of it.
pub inline fn Nest.inside(self, context: Context) -> Context { context * @base + @digit }
pub inline fn Nest.outside(self, context: Context) -> Context { context / @base }

// Whether a context can be inside this setting.
pub inline fn Nest.is_around(self, context: Context) -> Bool { context % @base == @digit }

// A `sized` part, or the copy around them all. It `is_resumed` if it has wording that the forecast
// can't read in one passage from its start. The parts inside it make up to `spread` contexts.
type Level {
  outer: Size,
  setting_count: u32,
  has_wording: Bool = false,
  is_resumed: Bool = false,
  spread: u32 = 1,
  base: u32 = 1,
}

// Follows the compiler through the copy, from its end. The levels are in the order of their
// settings.
pub type Nesting { levels: List<Level>, current: Size }

pub fn Nesting.new() -> Nesting {
  Nesting { levels: [Level { outer: 0, setting_count: 1 }], current: 0 }
}

pub fn Nesting.note_wording(edit self) { @levels[@current].has_wording = true }

// Notes a `sized` part, or a choice that has one in it, ahead of any wording that's been noted.
pub fn Nesting.note_interruption(edit self) {
  edit level = @levels[@current]
  level.is_resumed = level.has_wording
}

pub fn Nesting.open(edit self, setting_count: u32) {
  @note_interruption()
  @levels.push(Level { outer: @current, setting_count })
  @current = @levels.size - 1
}

pub fn Nesting.close(edit self) {
  edit level = @levels[@current]
  if level.is_resumed and Int(level.spread) * level.setting_count <= max_contexts {
    level.base = level.setting_count
  }

  spread = level.spread * level.base
  @current = level.outer
  @levels[@current].spread = max(@levels[@current].spread, spread)
}

// Returns a nest for each setting.
pub fn Nesting.nests(self) -> List<Nest> {
  var nests = List<Nest>(), contexts_inside = List.filled(@levels.size, u32(1))
  for i, Level { outer, setting_count, base, .. } in @levels {
    contexts = contexts_inside[outer]
    contexts_inside[i] = contexts * base
    for index in 0..setting_count { nests.push(Nest { digit: index % base, base, contexts }) }
  }

  nests
}

// The rest is only for claims.

pub spec fn nest_at(nests: [Nest], setting: Int) -> Nest { nests.get(setting) else Nest {} }

// The same as `inside`, for a number of any size.
pub spec fn Nest.extends(self, context: Int) -> Int { context * @base + @digit }

// The context of a branch that has these settings on its stack.
pub spec fn context_of(nests: [Nest], outer: [Setting]) -> Int {
  decreases outer.size
  claim result >= 0

  if outer.size == 0 { return 0 }
  nest_at(nests, outer[outer.size - 1]).extends(context_of(nests, outer[..outer.size - 1]))
}

pub proof fn a_digit_comes_off_again(nest: Nest, context: Int) {
  require context >= 0

  claim nest.extends(context) / nest.base == context
  claim nest.extends(context) % nest.base == nest.digit
}
