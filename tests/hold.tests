// Tests whole quotes of updates that have lines on hold.

import ../workquote { RateCard }
import ../src/pricing { Charge, Rate, Rates }
import ../src/script { Line }
import ../src/work { WorkItem }
import ./helpers {
  basic_tags, german, line_of, outcome, quoted, review_of, revision_of, translated,
}

fn held(text: Str) -> Line { Line { ..line_of(text), is_on_hold: true } }

const dragon = "Draken vaknar i natt"
const door = "Öppna den gamla dörren"
const save = "Spara spelet"

const near_door = translated("Öppna den nya dörren", "Öffne die neue Tür")
const others_door = translated(door, "Öffne die alte Tür", "Björn")
const revised = revision_of(0, 75)
const reviewed = review_of(0, :other_context)

test "a line on hold keeps its place, and its words are in an eighth band that's free" {
  made = quoted([held(dragon), line_of(save)])
  expect made.work == [
    WorkItem { task: :on_hold, band: :on_hold, words: 4 },
    WorkItem { task: :translate, band: :new_text, words: 2 },
  ]
  expect made.charges[7..] == [Charge { band: :on_hold, lines: 1, words: 4, rate: 0, amount: 0 }]
  expect made.total == 2.9 and quoted([line_of(dragon), line_of(save)]).total == 8.7
}

test "a line on hold is neither revised nor reviewed" {
  expect outcome(quoted([held(door)], [each(near_door, others_door)])) == ([:on_hold], 0)
  expect outcome(quoted([line_of(door)], [near_door])) == ([revised], 4.4)
  expect outcome(quoted([line_of(door)], [others_door])) == ([reviewed], 1.6)
}

test "a line on hold isn't reused, and so doesn't pay that rate" {
  card = RateCard { ..german, per_word: Rates { ..german.per_word, reused: 0.05 } }
  earlier = [translated(save, "Spiel speichern")]
  expect outcome(quoted([held(save)], earlier, card: card)) == ([:on_hold], 0)
  expect outcome(quoted([line_of(save)], earlier, card: card)) == ([:reuse(0)], 0.1)
  expect outcome(quoted([held(save), line_of(save), held(save)], earlier, card: card))
    == ([:on_hold, :reuse(0), :on_hold], 0.1)
}

test "the words of a line on hold are counted as usual" {
  made = quoted([held(`<b>Hej</b> {name}, tryck <sprite=1>`), held(`{n}/{max}`)], tags: basic_tags)
  expect made.charges[7] == Charge { band: :on_hold, lines: 2, words: 2, rate: 0, amount: 0 }
  expect made.total == 0
}

test "a line on hold isn't a repeat, and the first of its twins that's ready is worked on" {
  lines = [held(door), held(door), line_of(door), held(door), line_of(door)]
  earlier = each([near_door][..], [others_door][..], [])
  alone = quoted([line_of(door)], earlier)
  expect outcome(quoted(lines, earlier))
    == ([:on_hold, :on_hold, alone.work[0].task, :on_hold, :repeat(2)], alone.total + 0.6)
}

test "a line on hold can't make a price too large" {
  per_word = Rates { ..german.per_word, new_text: Rate.units(Int.max_value()) }
  (dear, long) = (RateCard { ..german, per_word }, "ja ".repeat(101))
  expect quoted([held(long)], card: dear).total == 0
  expect quoted([line_of(long)], card: dear) fails :price_too_large(0)
}
