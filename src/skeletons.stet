// A word's skeleton has a class in place of each letter. Most lookalikes share their letter's
// class, so they leave the skeleton as it is, and a mark has far fewer skeletons near it than
// words.
//
// Any choice of classes gives the same report, since each lookalike that does change a skeleton is
// kept as a rule. The choice only affects speed.
import graph { UnionFind }
import masks
import ./lookalikes { Table }
import ./names { Name }
import ./rows { max_width }
import ./slips { Change, Lookalike, Step }

// The rules are shared out among the classes, so with fewer classes each mark would get more of
// them, and many more marks would be near any one name.
pub const class_count = 256
pub type Class = u8

pub const no_letter: Class = 0
const foreign: Class = 1    // This is for the letters that are in neither the marks nor the table.
const ambiguous: Class = 2  // This is for rare letters that look like several unrelated ones.
const first_free_class = 3

// Letters that are both common in the marks stay apart, or many marks would have similar skeletons.
const rarity_to_share = 8

pub type Alphabet {
  classes: List<Class>,                 // The index is a code point.
  pub readonly rules: List<Lookalike>,  // Each letter's code here is a class.
}
  claim every class in @classes { class != no_letter }

// A skeleton as a word, whose letters' codes are classes. Slips can then be made on it.
pub spec fn Alphabet.outline(self, word: [Char]) -> List<Char> {
  claim is_outline(result) and result.size == word.size

  word.map(letter => Char(@class_of(letter)))
}

pub spec fn is_outline(word: [Char]) -> Bool {
  every letter in word { 0 < Int(letter) < class_count }
}

pub spec fn as_word(skeleton: [u8]) -> List<Char> { skeleton.map(class => Char(class)) }

// True if the step is a typing slip, is one of the rules, or changes nothing.
pub spec fn follows_rules(step: Step, rules: [Lookalike]) -> Bool {
  step.holds()
    and is_outline(step.word)
    and is_outline(step.slipped)
    and if step.change is :replace(pair) { pair.from == pair.to or rules.has(pair) }
}

// True if each of the changes' lookalikes leaves a skeleton as it is, or is kept as a rule.
pub spec fn Alphabet.suits(self, changes: [Change]) -> Bool {
  every change in changes {
    if change is :replace(pair) {
      @outline(pair.from) == @outline(pair.to) or @rules.has(@outline_of_pair(pair))
    }
  }
}

spec fn Alphabet.outline_of_pair(self, pair: Lookalike) -> Lookalike {
  Lookalike { from: @outline(pair.from), to: @outline(pair.to) }
}

pub spec fn Alphabet.outline_of_step(self, step: Step) -> Step {
  change: Change = if step.change is :replace(pair) {
    :replace(@outline_of_pair(pair))
  } else {
    step.change
  }

  Step { change, at: step.at, word: @outline(step.word), slipped: @outline(step.slipped) }
}

// A slip in a word is a slip in its skeleton, so words that are near have skeletons that are.
pub proof fn slips_carry_over(alphabet: Alphabet, step: Step, changes: [Change]) {
  require alphabet.suits(changes), changes.has(step.change), step.holds()
  claim follows_rules(alphabet.outline_of_step(step), alphabet.rules)
}

pub fn Alphabet.new(marks: [Name], similar: Table) -> Alphabet {
  claim result.suits(similar.changes().all)

  pairs = similar.pairs()
  counts = Counts(marks, pairs)
  letters = counts.by_letter.keys().sorted_by(letter => -counts.of(letter))
  leaders = family_leaders(letters, pairs, counts)
  var alphabet = Alphabet { classes: [], rules: [] }, founded = 0
  for at, letter in letters {
    original = similar.letters_like(letter)
      .filter(other => alphabet.class_of(other) != foreign)
      .filter(other => counts.of(other) >= rarity_to_share * counts.of(letter))
      .max_by(other => counts.of(other))
    class: Class = match original {
      _ if leaders[at] < at => alphabet.class_of(letters[leaders[at]])
      some(other) if rules_brought(letter, other, similar, counts) <= 1 => alphabet.class_of(other)
      some(_) => ambiguous
      none => {
        founded += 1
        Class(first_free_class + founded % (class_count - first_free_class))
      }
    }

    alphabet.classes.grow_to(Int(letter) + 1, foreign)
    alphabet.classes[Int(letter)] = class
  }

  alphabet.rules = alphabet.rules_for(pairs)
  alphabet
}

// Joins lookalikes into families, each of which the marks use no more than an average class, and
// returns the position of the first letter in each letter's family. A family shares a class.
// Otherwise a script with thousands of letters would bring a rule for nearly every two classes.
fn family_leaders(letters: [Char], pairs: [Lookalike], counts: Counts) -> List<Size> {
  var families = UnionFind(), uses = letters.map(letter => counts.of(letter))
  var positions = Map<Char, Size>()
  for at, letter in letters { positions[letter] = at }
  max_uses = uses.sum() / class_count
  for pair in pairs {
    if pair.from.size > 1 or pair.to.size > 1 { continue }
    one = families.find(positions[pair.from[0]])
    other = families.find(positions[pair.to[0]])
    joint_uses = uses[one] + uses[other]
    if joint_uses <= max_uses and families.union(one, other) { uses[min(one, other)] = joint_uses }
  }

  List.filled_by(letters.size, at => families.find(at))
}

// Returns the lookalikes that change a skeleton, as classes.
fn Alphabet.rules_for(self, pairs: [Lookalike]) -> List<Lookalike> {
  claim every pair in pairs {
    @outline(pair.from) == @outline(pair.to) or result.has(@outline_of_pair(pair))
  }

  rules = pairs.map(pair => Lookalike { from: @classes_of(pair.from), to: @classes_of(pair.to) })
  prove every at, pair in pairs { rules[at] == @outline_of_pair(pair) }
  Set.of(rules).keys().filter(rule => rule.from != rule.to)
}

fn Alphabet.classes_of(self, word: [Char]) -> List<Char> {
  claim result == @outline(word)

  word.map(letter => Char(@class_of(letter)))
}

// Estimates how many rules the original's class would gain if the letter joined it.
fn rules_brought(letter: Char, original: Char, similar: Table, counts: Counts) -> Int {
  others = similar.similar.get([letter]) else return 0
  others.count(to => {
    follows_letter = similar.is_dead_end(Lookalike { from: [letter], to }) and counts.of(to[0]) == 0
    not follows_letter
      and to != [original]
      and not similar.allows(Lookalike { from: [original], to })
  })
}

// Each letter of the marks and the table, and how often the marks use it.
type Counts { by_letter: Map<Char, Int> }

fn Counts.of(self, letter: Char) -> Int { @by_letter.get(letter) else 0 }

fn Counts.new(marks: [Name], pairs: [Lookalike]) -> Counts {
  var counts = Map<Char, Int>(), ascii_counts = [0; 128]
  for mark in marks {
    for letter in mark.label {
      if Int(letter) < 128 { ascii_counts[Int(letter)] += 1 } else { counts.increment(letter) }
    }
  }

  for code, count in ascii_counts {
    if count > 0 { counts[Char(u8(code))] = count }
  }

  for pair in pairs {
    for letter in pair.from { _ = counts.get_or_insert(letter, 0) }
  }

  Counts { by_letter: counts }
}

pub inline fn Alphabet.class_of(self, letter: Char) -> Class {
  claim result != no_letter

  @classes.get(Int(letter)) else foreign
}

pub fn Alphabet.skeleton(self, word: [Char]) -> List<u8> {
  claim as_word(result) == @outline(word)

  word.map(letter => u8(@class_of(letter)))
}

// Finds where any of some shapes may begin in a skeleton, with two shuffles. One can only begin at
// a letter whose `openers` share a bit with the next letter's `closers`. A shuffle picks from one
// row, so classes share its lanes, and a few more places are found than have a shape.
pub type ShapeFinder { openers: [u8; max_width], closers: [u8; max_width] }

// Bit 0 is for the shapes of one letter. Any letter may follow those, so every closer has it.
const single_bit: u8 = 1

// Shapes of two letters share out a byte's other seven bits, by their second class. Seven has no
// factor in common with a row's width, so the classes that share a lane get different bits.
const pair_bit_count = 7

// Each shape is one or two letters, whose codes are classes.
pub fn ShapeFinder.new(shapes: [List<Char>]) -> ShapeFinder {
  claim every shape in shapes { result.knows(shape) }

  var openers = [u8(0); max_width], closers = [single_bit; max_width]
  for at, shape in shapes {
    invariant every closer in closers { has_bit(closer, 0) }
    invariant every done in 0..at { is_marked(shapes[done], openers, closers) }

    if shape is [first, second] {
      bit = u8(2) << (Int(second) % pair_bit_count)
      openers[Int(first) % max_width] |= bit
      closers[Int(second) % max_width] |= bit
    } else {
      openers[Int(shape[0]) % max_width] |= single_bit
    }
  }

  ShapeFinder { openers, closers }
}

spec fn is_marked(shape: [Char], openers: [u8], closers: [u8]) -> Bool {
  bit = if shape is [_, second] { 1 + Int(second) % pair_bit_count } else { 0 }
  shape.size > 0
    and openers.get(Int(shape[0]) % max_width) is some(opener)
    and has_bit(opener, bit)
    and if shape is [_, second] {
      closers.get(Int(second) % max_width) is some(closer) and has_bit(closer, bit)
    }
}

pub spec fn ShapeFinder.may_begin(self, first: Int, second: Int) -> Bool {
  (@openers[first.floor_mod(max_width)] & @closers[second.floor_mod(max_width)]) != 0
}

pub spec fn ShapeFinder.knows(self, shape: [Char]) -> Bool {
  if shape is [first, second] { return @may_begin(Int(first), Int(second)) }
  if shape is [only] {
    every next in 0..class_count { @may_begin(Int(only), next) }
  }
}

// Returns a bit for each such lane.
pub inline fn ShapeFinder.find<width>(self, skeleton: [u8; width]) -> u64 {
  require width == 16 or width == 64
  claim every lane in 0..width {
    has_bit(result, lane) == @may_begin(skeleton[lane], skeleton.get(lane + 1) else 0)
  }

  var shared_bits = [u8(0); width]
  (openers, closers, next) = (@openers, @closers, rows.shifted(skeleton, 1))
  for lane in 0..width {
    shared_bits[lane] = openers[skeleton[lane] % max_width] & closers[next[lane] % max_width]
  }

  if width == 16 { return masks.bitmask_x16(lane => shared_bits[lane] != 0) }
  masks.bitmask_x64(lane => shared_bits[lane] != 0)
}
