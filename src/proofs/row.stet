// Why a terminal finds no fault with a row's bytes.
part of row

spec fn digits_of(number: u8) -> [u8] {
  (hundreds, tens, ones) = ('0' + number / 100, '0' + number / 10 % 10, '0' + number % 10)
  if number >= 100 { [hundreds, tens, ones] } else if number >= 10 { [tens, ones] } else { [ones] }
}

spec fn code_of(layer: Layer, color: Color) -> [u8] {
  match color {
    :basic(index) =>
      digits_of(if index < 8 { layer.dim + index } else { layer.bright + (index - 8) })
    :fixed(index) => digits_of(layer.extended) + field(5) + field(index)
    :exact(rgb) =>
      digits_of(layer.extended) + field(2) + field(rgb[0]) + field(rgb[1]) + field(rgb[2])
  }
}

spec fn field(number: u8) -> [u8] { [';'] + digits_of(number) }

spec fn control_of(change: Colors) -> [u8] {
  match (change.ink, change.paper) {
    (none, none) => []
    (some(ink), none) => [0x1B, '['] + code_of(:ink, ink) + ['m']
    (none, some(paper)) => [0x1B, '['] + code_of(:paper, paper) + ['m']
    (some(ink), some(paper)) =>
      [0x1B, '['] + code_of(:ink, ink) + [';'] + code_of(:paper, paper) + ['m']
  }
}

spec fn shade_of(color: Color) -> Shade {
  match color {
    :basic(index) => :numbered(index)
    :fixed(index) => :numbered(index)
    :exact(rgb) => :exact(rgb[0], rgb[1], rgb[2])
  }
}

spec fn setting_of(color: Color?, change: Color?) -> Setting {
  if change is some(new) { return Setting { shade: shade_of(new), is_unshown: true } }
  Setting { shade: if color is some(kept) { shade_of(kept) } else { none }, is_unshown: false }
}

// The screen between characters, with some colors set and then perhaps changed.
spec fn screen_with(set: Colors, change: Colors, columns: Int) -> Screen {
  Screen {
    mode: :text,
    ink: setting_of(set.ink, change.ink),
    paper: setting_of(set.paper, change.paper),
    columns,
  }
}

proof fn reads_two(before: Screen, first: u8, second: u8) {
  claim before.after([first, second]) == before.step(first).step(second)
}

proof fn reads_three(before: Screen, first: u8, second: u8, third: u8) {
  claim before.after([first, second, third]) == before.step(first).step(second).step(third)
}

proof fn reads_number(before: Screen, awaited: Awaited, number: u8) {
  require before.mode == :separated(awaited) or (before.mode is :opened and awaited is :start)
  claim before.after(digits_of(number)) == before.in_mode(:number(awaited, number))
}

proof fn reads_field(before: Screen, text: [u8], awaited: Awaited, number: u8) {
  require before.after(text).step(';') == before.in_mode(:separated(awaited))
  claim before.after(text + field(number)) == before.in_mode(:number(awaited, number))

  screen.in_two_parts(before.after(text), [';'], digits_of(number))
  reads_number(before.in_mode(:separated(awaited)), awaited, number)
}

// A code takes effect at the byte after it.
proof fn reads_code(before: Screen, layer: Layer, color: Color) {
  require before.mode is :opened | :separated(:start)
  claim before.after(code_of(layer, color)).mode is :number(_, _)
  claim before.after(code_of(layer, color)).step(';')
    == before.setting(layer is :ink, shade_of(color))

  (is_ink, start) = (layer is :ink, digits_of(layer.extended))
  match color {
    :basic(index) => reads_number(
      before,
      :start,
      if index < 8 { layer.dim + index } else { layer.bright + (index - 8) },
    )
    :fixed(index) => {
      reads_number(before, :start, layer.extended)  // The 38 or 48 comes first.
      reads_field(before, start, :form(is_ink), 5)  // The 5 says that a number follows.
      reads_field(before, start + field(5), :index(is_ink), index)
    }
    :exact(rgb) => {
      reads_number(before, :start, layer.extended)
      reads_field(before, start + field(2), :red(is_ink), rgb[0])
      reads_field(before, start + field(2) + field(rgb[0]), :green(is_ink, rgb[0]), rgb[1])
      reads_field(
        before,
        start + field(2) + field(rgb[0]) + field(rgb[1]),
        :blue(is_ink, rgb[0], rgb[1]),
        rgb[2],
      )
    }
  }
}

proof fn reads_control(set: Colors, change: Colors, columns: Int) {
  require change.ink is none or change.ink != set.ink
  require change.paper is none or change.paper != set.paper
  claim screen_with(set, Colors {}, columns).after(control_of(change))
    == screen_with(set, change, columns)

  before = screen_with(set, Colors {}, columns)
  opened = before.in_mode(:opened)
  reads_two(before, 0x1B, '[')
  match (change.ink, change.paper) {
    (none, none) => {}
    (some(ink), none) => reads_last_code(before, [0x1B, '['], :ink, ink)
    (none, some(paper)) => reads_last_code(before, [0x1B, '['], :paper, paper)
    (some(ink), some(paper)) => {
      screen.in_two_parts(before, [0x1B, '['], code_of(:ink, ink))
      reads_code(opened, :ink, ink)
      reads_last_code(before, [0x1B, '['] + code_of(:ink, ink) + [';'], :paper, paper)
    }
  }
}

proof fn reads_last_code(before: Screen, text: [u8], layer: Layer, color: Color) {
  spec next = before.after(text).setting(layer is :ink, shade_of(color))

  require before.after(text).mode is :opened | :separated(:start), next.mode is not :faulty

  claim before.after(text + code_of(layer, color) + ['m']) == next.in_mode(:text)

  screen.in_two_parts(before, text, code_of(layer, color))
  reads_code(before.after(text), layer, color)
}

spec fn is_character_of(bytes: [u8], cell: Cell) -> Bool {
  if cell is :space(_) { return bytes == [' '] }
  bytes is [0xE2, 0x96, 0x80..=0x9F] and (bytes[2] == 0x88) == (cell is :solid(_))
}

proof fn reads_cell(
  text: [u8],
  set: Colors,
  change: Colors,
  columns: Int,
  cell: Cell,
  character: [u8],
) {
  require screen.blank().after(text) == screen_with(set, Colors {}, columns)
  require is_just_enough(change, set, cell.colors()), is_character_of(character, cell)
  claim screen.blank().after(text + control_of(change) + character) == screen_with(
    Colors { ink: change.ink else set.ink, paper: change.paper else set.paper },
    Colors {},
    columns + 1,
  )

  screen.in_two_parts(screen.blank(), text, control_of(change))
  screen.in_two_parts(screen.blank(), text + control_of(change), character)
  reads_control(set, change, columns)
  changed = screen_with(set, change, columns)
  if cell is not :space(_) { reads_three(changed, 0xE2, 0x96, character[2]) }
}

proof fn reads_spaces(paper: Color, count: Int) {
  require count > 0
  claim screen.blank().after(control_of(Colors { paper }) + repeated_byte(' ', count))
    == screen_with(Colors { paper }, Colors {}, count)

  if count == 1 {
    reads_cell([], Colors {}, Colors { paper }, 0, :space(paper), [' '])
  } else {
    reads_spaces(paper, count - 1)
  }
}

proof fn reads_end(text: [u8], set: Colors, columns: Int) {
  require screen.blank().after(text) == screen_with(set, Colors {}, columns)
  claim screen.is_faultless(text + row_end, columns)

  screen.in_two_parts(screen.blank(), text, row_end)
}
