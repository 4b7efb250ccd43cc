// Starts and ends boards in generated orders, as processes that share one simulated disk.
import file_details
import server/scenarios
import ./helpers { report_line }
import ./main as program
import ./pointing_table { header }

// Each is a way to name a table, and which of two tables that is.
const spellings: List<(Text, Size)> = [
  ("a/0.csv", 0),
  ("./a/../a/0.csv", 0),
  ("to_folder/0.csv", 0),
  ("to_file", 0),
  ("a/1.csv", 1),
]

type Spelling = Size where it < spellings.size
type WhichTable = Size where it <= 1
type Action = stop | quit | terminate | kill
type Turn = start(Spelling) | act(WhichTable, Action)
type Turns = List<Turn> where it.size <= 6

fn has_rows(which: WhichTable) -> Bool {
  scenarios.read_file("a/{which}.csv") is some(text) and text != header
}

test "a table has one board at a time, which alone decides whether it has rows" (turns: Turns)
    with scenarios {
  scenarios.run(program.main, autostart: false, () => {
    scenarios.write_file("a/sky.csv", "satellite,time,azimuth,elevation\n")
    scenarios.main_host().run_function(() => {
      file_details.make_symlink("a", "to_folder") catch e { panic("{e}") }
      file_details.make_symlink("a/0.csv", "to_file") catch e { panic("{e}") }
    })

    var owners: [scenarios.HostProcess?; 2] = [none, none], is_driven = [false, false]
    for turn in turns {
      scenarios.write_file("dish.log", report_line(Clock.now().seconds(), 180.0, 10.0))
      match turn {
        :start(spelling) => {
          (path, which) = spellings[spelling]
          arguments = "a/sky.csv --reports dish.log --pointing {path}"
          board = scenarios.start_command(arguments, has_terminal: true)
          if owners[which] is none {
            expect board.wait_for_exit(500ms) is none
            (owners[which], is_driven[which]) = (board, true)
          } else {
            expect board.wait_for_exit(500ms) == 1
            expect board.stderr().contains("{path}: another board is using it")
          }
        }
        :act(which, action) => if owners[which] is some(board) {
          match action {
            :stop => board.type_text("x")
            :quit => board.type_text("q")
            :terminate => board.signal(:term)
            :kill => board.signal(:kill)
          }

          if action is not :stop { owners[which] = none }
          if action is not :kill { is_driven[which] = false }
        }
      }

      scenarios.wait(1s)
      expect [has_rows(0), has_rows(1)] == is_driven
    }

    for owner in owners {
      if owner is some(board) { board.signal(:kill) }
    }
  })
}
