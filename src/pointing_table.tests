import ./board { Board }
import ./dish { Dish }
import ./helpers { level_pass, pose, steady_pass, untimed_rows }

fn table_for(
  take passes: List<Pass>,
  dish: Dish = Dish {},
  controller: Controller = :counts_turns,
) -> Text {
  Board.new(dish, passes, pose(180, 0), 0, controller).table_text()
}

test "a table has a row for each second of the next ten minutes" {
  text = table_for([level_pass("A", 120, [350, 10, 30])])
  expect text.starts_with(
    "time,rotation,elevation,action,satellite\n1970-01-01T00:00:00Z,180.000,0.000,turn,A\n"
  )
  expect text.ends_with("\n1970-01-01T00:10:00Z,390.000,10.000,wait,\n")

  rows = untimed_rows(text)
  expect rows.size == 601 and rows.count(row => row.contains("track")) == 60
  expect rows[1] == "183.000,3.000,turn,A" and rows[56] == "348.000,10.000,turn,A"
  expect rows[57] == "350.000,10.000,wait," and rows[120] == "350.000,10.000,track,A"
  expect rows[150] == "370.000,10.000,track,A"
  expect rows[180..].all(row => row == "390.000,10.000,wait,")
}

test "a controller that gives bearings gets bearings" {
  controller: Controller = :gives_bearings(180_000)
  rows = untimed_rows(table_for([level_pass("A", 120, [350, 10, 30])], controller: controller))
  expect rows[135].starts_with("0.000,") and rows[150] == "10.000,10.000,track,A"
  expect rows[180..].all(row => row == "30.000,10.000,wait,")
}

test "unwinding is for the next satellite, whose name is quoted if it has to be" {
  passes: List<Pass> = [level_pass("A", 120, [320, 340, 0, 20]), level_pass("B, 2", 400, [10, 20])]
  rows = untimed_rows(table_for(passes, Dish { min_rotation: 0, max_rotation: 360_000 }))
  expect rows.count(row => row.ends_with("track,A")) == 60
  expect rows[180] == `360.000,10.000,unwind,"B, 2"` and rows[297] == "10.000,10.000,wait,"
  for at, row in rows {
    expect row.contains("unwind") == (180 <= at < 180 + 117)
    expect row.ends_with(`track,"B, 2"`) == (400 <= at < 430)
  }
}

test "heading for a satellite that's already up is catching up" {
  expect untimed_rows(table_for([steady_pass("A", 0, 60, 210, 0)]))[0] == "180.000,0.000,catch up,A"
}

test "any satellite's name reads back, and its table is known for one" (satellite: Text) {
  text = table_for([steady_pass(satellite, 0, 60, 210, 0)])
  expect csv.rows(text, ',')[1][4] == satellite
  expect is_table(text) and not is_table(text + each("notes", "a,b,c,d,e\n", "\""))
}
