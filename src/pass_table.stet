// The list of passes.
import extra/term_ui as ui
import extra/tui { Style }
import ./angle
import ./board { Board }
import ./clock_text { span }
import ./outlook { Leg, seconds_marked }

table Column | title: Str  | width: ui.Length | align: ui.Align {
  satellite  | "Satellite" | :at_most(20)     | :left
  rises      | "Rises"     | :fixed(8)        | :left
  countdown  | "In"        | :fit             | :right
  peak       | "Peak"      | :fixed(5)        | :right
  start      | "Start"     | :fit             | :right
  contact    | "Contact"   | :fixed(8)        | :right
  priority   | "Priority"  | :fixed(8)        | :left
  notes      | "Notes"     | :fill            | :left
}

// A screen that's narrower than this leaves out the columns that matter least.
const roomy_width = 80

// Returns the position of the pass that the operator has just moved to, if any.
pub fn show(board: Board, width: Size) -> Size? {
  listed = board.listed()
  selected = board.selected() else {
    ui.label("No passes are left in the predictions.")
    ui.spacer()
    return none
  }

  row = listed.find(selected) else panic("the selected pass is listed")
  shown = Column.all.filter(each => width >= roomy_width or each is not :rises | :peak)
  columns =
    shown.map(each => ui.TableColumn { title: each.title, width: each.width, align: each.align })

  chosen = ui.table_list("passes", columns, listed.size, Size(row), (at, index) => {
    column = shown[index]
    ui.label(
      cell(board, listed[at], column),
      style: row_style(board, listed[at]),
      align: column.align,
    )
  })

  if chosen != row { listed[chosen] } else { none }
}

fn row_style(board: Board, position: Size) -> Style {
  if board.plan.choices[position].is_skipped { return Style { dim: true } }
  Style { bold: board.pass(position).is_up(board.now) }
}

fn cell(board: Board, position: Size, column: Column) -> Text {
  (pass, choice) = (board.pass(position), board.plan.choices[position])
  match column {
    :satellite => pass.satellite
    :rises => clock_text.time_of_day(pass.rises)
    :countdown => if pass.rises > board.now { span(pass.rises - board.now) } else { "up" }
    :peak => angle.format(board.plan.profiles.value[position].peak)
    :start => if first_contact(board, position) is some(leg) {
      angle.format(leg.from.rotation)
    } else {
      "-"
    }
    :contact => span(board.plan.route.value.contact_with(position, board.now))
    :priority => if choice.is_skipped {
      "skipped"
    } else if choice.priority is :normal {
      ""
    } else {
      choice.priority.name
    }
    :notes => notes(board, position).join(", ")
  }
}

fn first_contact(board: Board, position: Size) -> Leg? {
  board.legs_for(position).first_where(leg => leg.activity is :contact)
}

fn notes(board: Board, position: Size) -> List<Text> {
  var found = List<Text>()
  if board.plan.choices[position].is_skipped { return found }

  timeline = board.timeline(position)
  if seconds_marked(timeline, :too_fast) > 0 { found.push("too fast") }
  if board.legs_for(position).any(leg => leg.activity is :slew(:unwinding)) { found.push("unwind") }
  if seconds_marked(timeline, :elsewhere) > 0 { found.push("clash") }
  if board.is_short_of_cable(position) { found.push("cable") }
  if seconds_marked(timeline, :out_of_reach) > 0 { found.push("limit") }
  found
}
