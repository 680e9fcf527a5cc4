// Turns assembly text into an object. MACHINE.md has the syntax.

import ./program {
  Address, ArgumentCount, Definition, Global, Instruction, Operand, Program, Register, Symbol,
}
import ./word { Operator, SymbolId, Width, Word }

pub data Error { line_number: Int, message: Text }

// A mistake whose line isn't known yet.
type Mistake { message: Text }

// A line with no comment, and no space around it.
pub data Line { number: Int, text: Str }

type Keyword = data | blank | func | startup

// A declaration's line, taken apart.
type Header { is_public: Bool, keyword: Keyword, name: Str, rest: Str }

type Assembler { object: Program = Program {}, ids: Map<Text, SymbolId> = Map() }

pub fn assemble(source: Str) -> Program {
  lines = significant_lines(source)
  var assembler = Assembler {}, starts = List<Int>()

  // Declared names are numbered first, so that symbols keep the order of the source.
  for at, line in lines {
    header = parse_header(line.text) else continue
    on_line(line, () => assembler.declare(header))
    starts.push(at)
  }

  reject_instructions(lines[..starts.first() else lines.size])
  for id, start in starts {
    assembler.define(
      SymbolId(id),
      lines[start],
      lines[start + 1..starts.get(id + 1) else lines.size],
    )
  }

  assembler.object
}

pub fn significant_lines(source: Str) -> List<Line> {
  var lines = List<Line>()
  for index, line in source.lines() {
    text = line.cut(';').0.trim()
    if not text.is_empty() { lines.push(Line { number: index + 1, text }) }
  }

  lines
}

fn on_line<T>(line: Line, parse: fn() -> T fails Mistake) -> T {
  parse() catch mistake {
    fail Error { line_number: line.number, message: mistake.message }
  }
}

fn reject_instructions(lines: [Line]) {
  if lines.first() is some(line) {
    fail Error { line_number: line.number, message: "expected data, blank, func or startup" }
  }
}

fn expected(what: Str, found: Str) -> Mistake {
  Mistake { message: "expected {what}, but found '{found}'" }
}

const spaces = ascii_set(" \t")

fn cut_word(text: Str) -> (Str, Str) {
  end = text.find_in(spaces) else text.size
  (text[..end], text[end..].trim())
}

fn parse_header(text: Str) -> Header? {
  (first, after_first) = cut_word(text)
  is_public = first == "pub"
  (keyword, after_keyword) = if is_public { cut_word(after_first) } else { (first, after_first) }
  (name, rest) = cut_word(after_keyword)
  Header { is_public, keyword: try Keyword.from_name(keyword), name, rest }
}

fn Assembler.declare(edit self, header: Header) {
  if @ids.has(header.name) { fail Mistake { message: "{header.name} is defined twice" } }
  if header.keyword is :func | :startup and not header.rest.is_empty() {
    fail expected("the end of the line", header.rest)
  }

  id = @symbol_id(header.name)
  @object.symbols[id].is_public = header.is_public
  if header.keyword is :startup { @object.startup.push(id) }
}

// A name is external until it's defined.
fn Assembler.symbol_id(edit self, name: Str) -> SymbolId {
  if @ids.get(name) is some(id) { return id }
  if not program.is_name(name) or register_number(name) is not none {
    fail expected("a name", name)
  }

  id = SymbolId(@object.symbols.size)
  @object.symbols.push(Symbol { name, definition: :external })
  @ids[name] = id
  id
}

fn Assembler.define(edit self, id: SymbolId, line: Line, body: [Line]) {
  header = parse_header(line.text) else panic("a definition starts with its header")
  definition: Definition = match header.keyword {
    :func | :startup => :function(@function(body))
    :data | :blank => {
      reject_instructions(body)
      :global(on_line(line, () => @global(header)))
    }
  }

  @object.symbols[id].definition = definition
}

// Reads `SIZE`, `= WORDS` or `SIZE = WORDS`.
fn Assembler.global(edit self, header: Header) -> Global {
  (size, values) = header.rest.cut('=')
  is_blank = header.keyword is :blank
  var words = List<Word>()
  if values is some(list) {
    if is_blank { fail Mistake { message: "a blank global can't have values" } }
    for value in list.split(',') { words.push(@constant(value.trim())) }
  }

  word_count = if size.is_blank() and values is not none {
    u32(words.size)
  } else {
    parse_size(size.trim()) / 4
  }

  if words.size > word_count {
    fail Mistake { message: "the values don't fit in {header.name}" }
  }

  Global { word_count, is_blank, words }
}

fn parse_size(text: Str) -> u32 {
  if parse_unsigned(text) is some(size) and size > 0 and size % 4 == 0 { return size }
  fail expected("a size that's a positive multiple of 4", text)
}

fn Assembler.function(edit self, body: [Line]) -> List<Instruction> {
  var labels = Map<Text, u32>(), position: u32 = 0
  for line in body {
    label = line.text.strip_suffix(":") else {
      position += 1
      continue
    }

    on_line(line, () => {
      if not program.is_name(label) { fail expected("a label", label) }
      if labels.has(label) { fail Mistake { message: "{label} is defined twice" } }
    })

    labels[label] = position
  }

  var code = List<Instruction>()
  for line in body {
    if not line.text.ends_with(":") {
      code.push(on_line(line, () => @instruction(line.text, labels)))
    }
  }

  code
}

fn Assembler.instruction(edit self, text: Str, labels: Map<Text, u32>) -> Instruction {
  (mnemonic, rest) = cut_word(text)
  var parts: List<Str> = [mnemonic]
  if not rest.is_empty() {
    for part in rest.split(',') { parts.push(part.trim()) }
  }

  match parts {
    ["set", to, value] => :set(parse_register(to), @operand(value))
    ["load", to, from] => :load(:word, parse_register(to), @address(from))
    ["loadb", to, from] => :load(:byte, parse_register(to), @address(from))
    ["store", to, value] => :store(:word, @address(to), @operand(value))
    ["storeb", to, value] => :store(:byte, @address(to), @operand(value))
    ["jump", label] => :jump(find_label(labels, label))
    ["jz", tested, label] => :branch(true, parse_register(tested), find_label(labels, label))
    ["jnz", tested, label] => :branch(false, parse_register(tested), find_label(labels, label))
    ["call", callee] => :call(@operand(callee), 0)
    ["call", callee, count] => :call(@operand(callee), parse_argument_count(count))
    ["ret"] => :ret
    ["in", to] => :input(parse_register(to))
    ["out", value] => :output(@operand(value))
    [_, to, left, right] => {
      operator = Operator.all.first_where(each => each.mnemonic() == mnemonic)
        else fail expected("an instruction", text)
      :compute(operator, parse_register(to), @operand(left), @operand(right))
    }
    else => fail expected("an instruction", text)
  }
}

fn find_label(labels: Map<Text, u32>, label: Str) -> u32 {
  labels.get(label) else fail expected("a label of this function", label)
}

fn Assembler.address(edit self, text: Str) -> Address {
  inside =
    text.strip_prefix("[")?.strip_suffix("]") else fail expected("an address in brackets", text)

  // Either operand may have a + of its own, which is followed by a number.
  terms = inside.split('+').map(term => term.trim())
  middle = if terms.size > 2 and is_number(terms[1]) { 2 } else { 1 }
  base = @operand(terms[..middle].join("+"))
  if terms.size == 1 { return Address { base, index: :constant(word.zero) } }
  Address { base, index: @operand(terms[middle..].join("+")) }
}

fn Assembler.operand(edit self, text: Str) -> Operand {
  if register_number(text) is not none {
    :register(parse_register(text))
  } else {
    :constant(@constant(text))
  }
}

// Reads `NUMBER`, `NAME` or `NAME+NUMBER`.
fn Assembler.constant(edit self, text: Str) -> Word {
  if is_number(text) { return Word { bits: parse_number(text) } }
  (name, offset) = text.cut('+')
  Word { bits: parse_number(offset?.trim() else "0"), symbol: @symbol_id(name.trim()) }
}

fn is_number(text: Str) -> Bool { text.get(0) is some('-' | '0'..='9') }

fn register_number(text: Str) -> Int? { text.strip_prefix("r")?.parse_digits(10) }

fn parse_register(text: Str) -> Register {
  if register_number(text) is some(number) and Register.of(number) is some(register) {
    return register
  }

  fail expected("a register from r0 to r15", text)
}

fn parse_argument_count(text: Str) -> ArgumentCount {
  if parse_unsigned(text) is some(number) and ArgumentCount.of(number) is some(count) {
    return count
  }

  fail expected("a count of arguments from 0 to 16", text)
}

fn parse_unsigned(text: Str) -> u32? {
  u32.of(
    try if text.strip_prefix("0x") is some(hex) {
      hex.parse_digits(16)
    } else {
      text.parse_digits(10)
    }
  )
}

// A negative number stands for its two's complement.
fn parse_number(text: Str) -> u32 {
  if parse_unsigned(text) is some(number) { return number }
  if text.to_int() is some(number) and i32.min_value() <= number <= 0 { return u32.wrap(number) }
  fail expected("a 32-bit number", text)
}
