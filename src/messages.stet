// Words the reasons for not printing a picture whose size is known. `Unreadable` words its own.
import io
import ./grid { TooLarge, TooTall, Width, max_cells }
import ./printing { ImpossibleBudget }

pub fn too_tall(refusal: TooTall) -> Text {
  "the picture is too tall: even at width 1 it has {refusal.least} rows, and --height is {refusal.height}"
}

pub fn too_large(refusal: TooLarge, printed_width: Width) -> Text {
  "the drawing is too large: at width {printed_width} it has {refusal.cells} cells, and the most is {max_cells}"
}

pub fn impossible_budget(refusal: ImpossibleBudget, printed_width: Width) -> Text {
  "the budget is impossible: at width {printed_width}, this picture needs at least {refusal.least} bytes"
}

pub fn lost_output(error: io.Error) -> Text { "the output is incomplete: {error.text()}" }
