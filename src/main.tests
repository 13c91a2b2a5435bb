// The tests in command/ run the real main on a simulated machine. This has what they share: the
// machine, some pictures and a text, and the answers that they expect.
import server/scenarios { CommandResult }

pub fn with_tool(scene: fn()) {
  scenarios.run(main, autostart: false, files: [("flag.ppm", flag), ("novel.txt", "It was")], scene)
}

// Red above white, beside blue. At a width of 2, it's one row.
pub const flag = "P3 2 2 255  255 0 0  0 0 255  255 255 255  0 0 255"
pub const flag_row = "^[38;5;196;48;5;231m▀^[48;5;21m ^[m"

pub const cut_short = "P2 1 2 255 9"
pub const gradient_png: [u8] = embed "../test/pictures/gradient.png"
pub const gradient_jpeg: [u8] = embed "../test/pictures/gradient.jpg"

// A square one is drawn in half as many rows as columns.
pub fn black(across: Int, down: Int) -> Text {
  "P2 {across} {down} 255 {"0 ".repeat(across * down)}"
}

pub fn black_row(width: Int) -> Text { "^[48;5;16m{" ".repeat(width)}^[m" }

pub fn filled_row(drawn_width: Int, printed_width: Int) -> Text {
  black_row(drawn_width) + " ".repeat(printed_width - drawn_width)
}

// In what's printed, ^ stands for ESC.
pub fn printed(text: Str) -> CommandResult { CommandResult { stdout: text.replace("^", "\u{1b}") } }

pub fn black_rows(width: Int, rows: Int) -> CommandResult {
  printed("{black_row(width)}\n".repeat(rows))
}

pub const chapter = "We cross at the ford\nby night, she said.\n\nNobody answered her.\n"

// The chapter on a page of 14 columns, with a picture of two such rows in 4 of them.
pub fn chapter_beside(row: Str) -> CommandResult {
  printed("{row}  We cross\n{row}  at the\nford by night,\nshe said.\n\nNobody\nanswered her.\n")
}

pub fn refused(exit_code: u8, message: Str) -> CommandResult {
  CommandResult { exit_code, stderr: "blockpic: {message}\n" }
}

pub fn too_tall(rows: Int, height: Int) -> CommandResult {
  refused(
    2,
    "the picture is too tall: even at width 1 it has {rows} rows, and --height is {height}",
  )
}

pub fn too_large(width: Int, cells: Int) -> CommandResult {
  refused(
    2,
    "the drawing is too large: at width {width} it has {cells} cells, and the most is 1000000",
  )
}

pub fn impossible(width: Int, least: Int) -> CommandResult {
  refused(
    1,
    "the budget is impossible: at width {width}, this picture needs at least {least} bytes",
  )
}
