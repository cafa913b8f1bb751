// The cover and the overview. Generated titles are read back from the cover.
import ../rules/plan { Paper, Plan }
import ../rules/samples { new_planner, planner_with, range }
import ./designs { drawn }
import ./lettering { width_of }
import ./read_back { Glyph, is_whole, spelled, tidied }
import ./sketch { Label, Style }

test "the cover has the title, the dates and a dot for each day, but no page number" {
  cover = drawn(Plan { ..new_planner(), range: range("2027-09-01", "2028-08-31") }, 1)
  expect cover.labels.map(it => it.text) == ["2027–2028", "My Planner", "1 Sep 2027 – 31 Aug 2028"]
  expect cover.shapes.count(it => it.paint != :wash) == 366
}

test "the cover has no dots for the days outside the range" {
  cover = drawn(Plan { ..new_planner(), range: range("2027-01-29", "2027-02-01") }, 1)
  expect cover.shapes.map(it => it.paint) == [:wash, :tint, :solid, :solid, :tint]
}

test "the overview has six months to a page" {
  plan = Plan { ..new_planner(), range: range("2027-09-01", "2028-03-05") }
  expect drawn(plan, 2).texts(:title) == ["September 2027 – February 2028"]
  expect drawn(plan, 3).texts(:caption) == ["AT A GLANCE", "MARCH"]
  expect drawn(plan, 3).texts(:reference) == ["p. 68", "p. 70"]
}

test "a long title is printed whole" {
  title = "The Donaudampfschifffahrtsgesellschaft choir and its year"
  expect drawn(Plan { ..new_planner(), title }, 1).texts(:title).join(" ") == title
}

test "a title with no spaces is printed whole, and no smaller than the dates" {
  title = "令和九年度東京都立青山高等学校二年三組山田太郎の学習計画と部活動の記録手帳"
  cover = drawn(Plan { ..new_planner(), title }, 1)
  expect cover.texts(:title).join("") == title
  expect cover.labels.all(it => it.size >= Style.subtitle.size)
}

test "a title of ordinary words keeps its lines and their sizes" {
  title = "Anna and Tom's family planner for the school year, with clubs, lessons and trips"
  lines = drawn(Plan { ..new_planner(), title }, 1).labels.filter(it => it.style == :title)
  expect lines.map(it => "{it.size.to_fixed(3)} {it.text}") == [
    "7.584 Anna and Tom's family",
    "7.525 planner for the school year,",
    "7.317 with clubs, lessons and trips",
  ]
}

test "a word that's broken has all its lines at one size, and none indented" {
  cover = drawn(Plan { ..new_planner(), title: "W".repeat(80) }, 1)
  expect cover.texts(:title) == List.filled(4, "{"W".repeat(17)}-") + ["W".repeat(12)]
  for line in cover.labels.filter(it => it.style == :title) {
    expect line.size.to_fixed(2) == "5.53" and line.x() == cover.labels[0].x()
  }
}

test "a blank title leaves just the year and the dates" {
  cover = drawn(Plan { ..new_planner(), title: each("", "   ") }, 1)
  expect cover.labels.map(it => it.text) == ["2027", "1 Jan 2027 – 31 Dec 2027"]
}

// Also checks that the title keeps to the cover's margins, and clear of all else that's on it.
fn title_lines(title: Str, paper: Paper) -> List<Label> {
  plan = Plan { ..planner_with([]), title, paper }
  book = plan.book()
  var cover = Sketch {}
  draw_cover(edit cover, Scene { plan, book, number: 1 })

  (year, lines) = (cover.labels[0].area, cover.labels.filter(it => it.style == :title))
  var top = year.bottom()
  for line in lines {
    expect line.area.y >= top - 0.001 and line.size <= line.area.height and line.size >= 2.4
    expect line.x() == year.x
    expect width_of(line.text, line.size * Style.title.spread) <= year.width + 0.001
    top = line.area.bottom()
  }

  expect cover.shapes[1..].all(dot => top <= dot.area.y)
  lines
}

type Run = Int where 1 <= it <= 40

// As much of the runs as the field takes, which is 80 units of UTF-16.
fn typed(runs: [(Glyph, Run)]) -> List<Glyph> {
  var title = runs.flat_map(((glyph, count)) => List.filled(count, glyph))
  while spelled(tidied(title)).utf16_size() > 80 { _ = title.pop() }
  tidied(title)
}

test "the cover has every character of a title, in order, broken as an entry's words are" (
  runs: List<(Glyph, Run)>,
  paper: Paper,
) {
  title = typed(runs)
  expect is_whole(title_lines(spelled(title), paper), title)
}

test "a word of any length is no smaller than the dates" (glyph: Glyph, paper: Paper) {
  for count in 1..=40 {
    for title in [typed([(glyph, count)]), typed([(glyph, 40), (glyph, count)])] {
      expect title_lines(spelled(title), paper).all(it => it.size >= Style.subtitle.size)
    }
  }
}

test "long titles are whole on every paper" {
  paper = Paper.all[each(0..Paper.all.size)]
  title = each(
    "令和九年度東京都立青山高等学校二年三組山田太郎の学習計画と部活動の記録手帳",
    "สมุดวางแผนการเรียนประจำปีการศึกษาของฉัน",
    "山".repeat(80),
    "…".repeat(80),
    List.filled(8, "Schuljahr").join("-"),
  )

  expect title_lines(title, paper).map(it => it.text).join("") == title
}

// The widest letters, with a hyphen and a space placed to waste the most lines.
test "the most wasteful titles are whole" {
  (paper, letter) = (Paper.all[each(0..Paper.all.size)], each("W", "Ǆ"))
  for length in 1..=78 {
    title = "a-{letter.repeat(length)} ".repeat(20).chars.list()[..80].map(it => "{it}").join("")
    printed = title_lines(title, paper).map(it => it.text).join("")
    expect printed.replace("-", "").replace(" ", "") == title.replace("-", "").replace(" ", "")
  }
}

table Word | text: Str {
  a        | "a"
  year     | "2027"
  name     | "Tom's"
  planner  | "planner"
  joined   | "mother-in-law"
  russian  | "Ежедневник"
  japanese | "学習計画"
  long     | "Donaudampfschifffahrtsgesellschaft"
}

// A slow model: the largest size at which whole words fill no more than the title's room.
fn at_spaces(words: [Text], width: F64, height: F64) -> List<(Text, F64)> {
  var size = height / 2.6
  loop {
    var lines = List<Text>()
    for word in words {
      if lines.last() is some(last) and width_of("{last} {word}", size) <= width {
        lines[lines.size - 1] += " {word}"
      } else {
        lines.push(word)
      }
    }

    if lines.all(it => width_of(it, size) <= width) and F64(lines.size) * 1.2 * size <= height {
      return lines.map(it => (it, min(size, width / width_of(it, 1.1))))
    }

    size *= 0.9
  }
}

test "ordinary words are never broken, and are as large as they can be" (
  chosen: List<Word>,
  paper: Paper,
) {
  var words: List<Text> = ["My"] + chosen.map(it => Text(it.text))
  while words.join(" ").utf16_size() > 80 { _ = words.pop() }
  inside = Area { x: 0.0, y: 0.0, width: paper.width, height: paper.height }.inset(10.0)
  room = inside.inset(0.09 * inside.width).row(1, 5)
  expect title_lines(words.join(" "), paper).map(it => (it.text, it.size))
    == at_spaces(words, room.width, room.height)
}

test "an ordinary word stays whole beside one that's broken" {
  long = "Donaudampfschifffahrtsgesellschaft"
  lines = title_lines("{long} {"山".repeat(40)}", Paper.all[each(0..Paper.all.size)])
  expect lines[0].text == long and lines[1..].map(it => it.text).join("") == "山".repeat(40)
  expect lines.all(it => it.size == lines[0].size and it.size >= Style.subtitle.size)
}
