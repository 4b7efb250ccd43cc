// The selected pass from its rise to its set: a strip of marks, and the time that each takes.
import extra/term_ui as ui
import extra/tui { Frame, Run, Style }
import ./board { Board }
import ./clock_text { span, time_of_day }
import ./outlook { Mark, Stretch, mark_between, seconds_marked }
import ./pass { Pass }

// Each mark has its own symbol, so that none depends on color.
pub table symbol(mark: Mark) -> Str {
  :contact      => "█"
  :elsewhere    => "·"
  :left_behind  => "<"
  :out_of_reach => "x"
  :catching_up  => ">"
  :unwinding    => "~"
  :too_fast     => "!"
}

pub table style_of(mark: Mark) -> Style {
  :contact      => Style { color: :green }
  :elsewhere    => Style {}
  :left_behind  => Style { color: :yellow }
  :out_of_reach => Style { color: :blue }
  :catching_up  => Style { color: :yellow }
  :unwinding    => Style { color: :magenta }
  :too_fast     => Style { color: :red, bold: true }
}

pub fn show(board: Board, position: Size) {
  (pass, timeline) = (board.pass(position), board.timeline(position))
  ui.column(padding: (1, 0), () => {
    ui.styled_text(
      [
        Run { text: pass.satellite, style: Style { bold: true } },
        Run { text: summary(board, position, timeline) },
      ],
      wraps: false,
    )
    ui.row(gap: 1, () => {
      ui.label(time_of_day(pass.rises))
      ui.canvas(height: :fixed(1), (edit frame) => draw_strip(edit frame, pass, timeline))
      ui.label(time_of_day(pass.sets()))
    })

    ui.styled_text(legend(timeline), wraps: false)
  })
}

// Says when the dish next unwinds for the pass, and when the pass is next too fast.
fn summary(board: Board, position: Size, timeline: [Stretch]) -> Text {
  var text = ""
  if board.legs_for(position).first_where(leg => leg.activity is :slew(:unwinding)) is some(leg) {
    text.add("  unwind {time_of_day(max(leg.start, board.now))}-{time_of_day(leg.end)}")
  }

  if timeline.first_where(stretch => stretch.mark is :too_fast) is some(stretch) {
    text.add("  too fast {time_of_day(stretch.start)}-{time_of_day(stretch.end)}")
  }

  text
}

fn draw_strip(edit frame: Frame, pass: Pass, timeline: [Stretch]) {
  length = pass.sets() - pass.rises
  for cell in 0..frame.columns {
    start = pass.rises + cell * length / frame.columns
    end = max(pass.rises + (cell + 1) * length / frame.columns, start + 1)
    if mark_between(timeline, start, end) is some(mark) {
      frame.put(cell, 0, symbol(mark), style_of(mark))
    } else {
      frame.put(cell, 0, "─", Style { dim: true })
    }
  }
}

fn legend(timeline: [Stretch]) -> List<Run> {
  var runs = List<Run>()
  for mark in Mark.all {
    seconds = seconds_marked(timeline, mark)
    if seconds == 0 { continue }
    runs.push(Run { text: symbol(mark), style: style_of(mark) })
    runs.push(Run { text: " {mark.label} {span(seconds)}  " })
  }

  runs
}
