import ./examples { small_grades, small_mill, small_streams, white }
import ./workbook { Layout, Workbook }

test "the files describe the mill" {
  expect read_mill(small_grades, small_streams, 10) == small_mill()
}

test "it takes what a spreadsheet saves, in any order of columns, with feed anywhere" {
  grades = "\u{feff}Order,Name,Price,Protein_min,Protein_max,Ash_min,Ash_max,Customer\r\n"
    + ",Feed,200,,,,,\r\n10, White ,500.00,10,12,,0.5,\"Smith, J\"\r\n,,,,,,,\r\n5,Brown,400,12,,,1,\r\n"
  streams = small_streams.replace("White|Brown,White", "brown | WHITE|Brown, white")
  expect read_mill(grades, streams, 10) == small_mill()
}

test "other columns may share a heading" {
  streams = "name,flow,protein,Unit,ash,unit,reach,lane\nC1,1000,11,%,0.4,%,White|Brown,White\n"
  expect read_mill(small_grades, streams, 10).streams == small_mill().streams[..1]
}

test "any figure in its range is read exactly, from its own column" (
  grade: Product,
  feed_price: Price,
  spout: Stream,
  hours: Hours,
  layout: Layout,
) {
  var described = Mill.new([Product { ..grade, name: "White" }], "Feed", feed_price, hours)
  described.add_stream(Stream { ..spout, name: "C1", reach: [white], lane: white })
  book = Workbook.of(described)
  expect read_mill(book.grades_text(layout), book.streams_text(layout), hours) == described
}

test "saving changes the lanes, and no other byte" {
  before = "\u{feff}name,lane,flow,protein,ash,reach,note\r\n,,,,,,\r\n\r\n"
    + "A, brown ,1.50,11,0.4,White|Brown,\"two\nlines\"\r\nB,Brown,2,11,0.4,White|Brown,=1\r\n"
  saved = read_mill(small_grades, before, 10)
  expect with_lanes(before, saved, saved) == before
  expect with_lanes(before, saved, saved.after(:move(1, white)))
    == before.replace("B,Brown", "B,White")
}

test "a saved lane reads back, whatever its name" {
  name = each("=Fine", "-00", "Fine, white", `12" mesh`, "Mąka")
  quoted = `"` + name.replace(`"`, `""`) + `"`
  grades = small_grades.replace("White", quoted)
  streams = "name,flow,protein,ash,reach,lane\nA,1,11,0.4,\"Feed|{quoted[1..]},Feed"
  saved = read_mill(grades, streams, 10)
  arranged = saved.after(:move(0, white))
  expect read_mill(grades, with_lanes(streams, saved, arranged), 10) == arranged
}

fn refusal(grades: Str, streams: Str) -> Text {
  _ = read_mill(grades, streams, 10) catch e { return e.message }
  "accepted"
}

fn bad_grades(good: Str, bad: Str) -> Text {
  refusal(small_grades.replace(good, bad), small_streams)
}

fn bad_streams(good: Str, bad: Str) -> Text {
  refusal(small_grades, small_streams.replace(good, bad))
}

test "a mistake in the grades is refused, with its place" {
  expect bad_grades("ash_max", "ashmax") == "grades.csv: it needs a column named ash_max"
  expect bad_grades("Feed,200,,,,,\n", "")
    == "grades.csv: it needs a row named Feed, with its price"
  expect bad_grades("200,,,,,", "200,,,,,5").starts_with("grades.csv, row 4: feed takes whatever")
  expect bad_grades("10,12", "12,10") == "grades.csv, row 2: protein_min is above protein_max"
  expect bad_grades("Brown", "WHITE") == "grades.csv, row 3: the name WHITE is used twice"
  expect bad_grades("Brown", "A|B").starts_with("grades.csv, row 3: a grade's name can't have a |")
  expect bad_grades("500", each("", "-1", "1.001")).starts_with("grades.csv, row 2: price must be")
  expect bad_grades(",1,5", ",1,-5").starts_with("grades.csv, row 3: order must be")
  expect bad_grades(",1,5", ",1").starts_with("grades.csv, line 3: a row has a different number")
  expect refusal("", small_streams) == "grades.csv: it needs a column named name"
}

test "a mistake in the streams is refused, with its place" {
  expect bad_streams("5,Feed,Feed", "5,Feed,White")
    == "streams.csv, row 5: Bran is set to White, which isn't in its reach"
  expect bad_streams("5,Feed,Feed", "5,Feed,")
    == `streams.csv, row 5: lane has "", which isn't in grades.csv`
  expect bad_streams("5,Feed,", "5,Feed|Rye,")
    == `streams.csv, row 5: reach has "Rye", which isn't in grades.csv`
  expect bad_streams("B2", "b1") == "streams.csv, row 4: the name b1 is used twice"
  expect bad_streams("B2", " ") == "streams.csv, row 4: the name is blank"
  expect bad_streams("B2", "B\x1b[2J") == "streams.csv, row 4: the name has a control character"
  expect bad_streams("0.9", "0,9").starts_with("streams.csv, line 4: ")
}

test "a heading that's read can't be there twice" {
  column = each(stream_columns)
  expect refusal(small_grades, "name,flow,protein,ash,reach,lane, {column.upper_ascii()}\n")
    == "streams.csv: more than one column is named {column}"
}

test "a figure is never rounded or guessed as it's read" {
  expect bad_streams("1000", each("", "-1", "1000000.001", "0.0001", "lots"))
    .starts_with("streams.csv, row 2: flow must be")
  expect bad_streams("0.4", "0.40001")
    == `streams.csv, row 2: ash must be 0 to 100 percent, with up to 4 decimals, not "0.40001"`
}

fn damaged(text: Str, at: u8, junk: Str) -> Text {
  cut = at % text.size
  "{text[..cut]}{junk}{text[cut + 1..]}"
}

test "damage never causes a panic" (at: u8, junk: Text) {
  _ = refusal(damaged(small_grades, at, junk), small_streams)
  _ = refusal(small_grades, damaged(small_streams, at, junk))
}
