import ./frame { Frame }
import ./samples { template_named }
import ./templates { templates }

fn notes_at(frame: Frame) -> Block { Block { kind: :notes, frame } }

test "every template keeps the rules, and reads back from JSON" {
  for template in templates(each(Section.monthly, :weekly, :daily)) {
    expect json.try_decode<Layout>(json.encode(template.layout)) == template.layout
  }
}

test "blocks may touch, but not overlap" {
  corner = notes_at(Frame(0, 0, 4, 4))
  expect Layout.of(:daily, false, [corner, notes_at(Frame(4, 0, 4, 4))]).blocks.size == 2
  expect Layout.of(:daily, false, [corner, notes_at(Frame(3, 3, 4, 4))]) fails Refusal.no_room
}

test "a block has to fit on one of the layout's pages" {
  expect Layout.of(:daily, false, [notes_at(Frame(12, 0, 4, 4))]) fails Refusal.off_page
  expect Layout.of(:daily, true, [notes_at(Frame(10, 0, 4, 4))]) fails Refusal.across_fold
  expect Layout.of(:daily, true, [notes_at(Frame(0, 0, 1, 4))]) fails Refusal.too_small
}

test "a week can't lose a day, or a month its calendar" {
  week = template_named(:weekly, "Boxes")
  expect week.without(each(0..7)) fails Refusal.required
  expect week.with_spread(false) fails Refusal.second_page
  expect week.without(7).blocks.size == 11
  expect week.without(9).blocks == week.blocks.filter(it => it.options.label != "To do")
  expect template_named(:monthly, "Wide calendar").without(1) fails Refusal.required
}

test "a saved week that has a day twice isn't read" {
  saved = json.encode(template_named(:weekly, "Boxes"))
  expect saved.contains(`{"day":6}`)
  expect json.try_decode<Layout>(saved.replace(`{"day":6}`, `{"day":5}`)) is none
}

test "going back to one page keeps the blocks on the first" {
  month = template_named(:monthly, "With habits").with_spread(false)
  expect month.blocks.map(it => it.kind) == [:heading, :calendar]
}

test "one day's options go to all seven, and to nothing else" {
  week = template_named(:weekly, "Boxes").with_options(2, Options { ruling: :squares })
  expect week.blocks.all(it => (it.options.ruling == :squares) == (it.kind is :day(_)))
}
