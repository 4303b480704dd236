// Tests whole quotes of updates that have lines on hold.

import ../workquote { Quote, RateCard }
import ../src/markup { Tag }
import ../src/memory { Translation }
import ../src/pricing { Charge, Money, Rate, Rates }
import ../src/script { Line }
import ../src/work { NearMatch, Review, Task, WorkItem }
import ./one_line { german }

const tags: List<Tag> = [
  Tag { name: "b", kind: :style },
  Tag { name: "sprite", kind: :icon },
  Tag { name: "br", kind: :break },
]

fn ready(text: Str) -> Line { Line { text, speaker: "Astrid" } }
fn held(text: Str) -> Line { Line { ..ready(text), is_on_hold: true } }

fn done(source: Str, target: Str, speaker: Str = "Astrid") -> Translation {
  Translation { language: "de", source, target, speaker, note: "" }
}

fn quoted(lines: [Line], earlier: [Translation] = [], card: RateCard = german) -> Quote {
  workquote.quote(lines, earlier, [], [card], tags)[0]
}

fn outcome(made: Quote) -> (List<Task>, Money) { (made.work.map(item => item.task), made.total) }

const dragon = "Draken vaknar i natt"
const door = "Öppna den gamla dörren"
const save = "Spara spelet"

const near_door = done("Öppna den nya dörren", "Öffne die neue Tür")
const others_door = done(door, "Öffne die alte Tür", "Björn")
const revised: Task = :revise(NearMatch { translation: 0, score: 75 })
const reviewed: Task = :review(Review { translation: 0, doubt: :other_context })

test "a line on hold keeps its place, and its words are in an eighth band that's free" {
  made = quoted([held(dragon), ready(save)])
  expect made.work == [
    WorkItem { task: :on_hold, band: :on_hold, words: 4 },
    WorkItem { task: :translate, band: :new_text, words: 2 },
  ]
  expect made.charges[7..] == [Charge { band: :on_hold, lines: 1, words: 4, rate: 0, amount: 0 }]
  expect made.total == 2.9 and quoted([ready(dragon), ready(save)]).total == 8.7
}

test "a line on hold is neither revised nor reviewed" {
  expect outcome(quoted([held(door)], [each(near_door, others_door)])) == ([:on_hold], 0)
  expect outcome(quoted([ready(door)], [near_door])) == ([revised], 4.4)
  expect outcome(quoted([ready(door)], [others_door])) == ([reviewed], 1.6)
}

test "a line on hold isn't reused, and so doesn't pay that rate" {
  card = RateCard { ..german, per_word: Rates { ..german.per_word, reused: 0.05 } }
  earlier = [done(save, "Spiel speichern")]
  expect outcome(quoted([held(save)], earlier, card)) == ([:on_hold], 0)
  expect outcome(quoted([ready(save)], earlier, card)) == ([:reuse(0)], 0.1)
  expect outcome(quoted([held(save), ready(save), held(save)], earlier, card))
    == ([:on_hold, :reuse(0), :on_hold], 0.1)
}

test "the words of a line on hold are counted as usual" {
  made = quoted([held(`<b>Hej</b> {name}, tryck <sprite=1>`), held(`{n}/{max}`)])
  expect made.charges[7] == Charge { band: :on_hold, lines: 2, words: 2, rate: 0, amount: 0 }
  expect made.total == 0
}

test "a line on hold isn't a repeat, and the first of its twins that's ready is worked on" {
  lines = [held(door), held(door), ready(door), held(door), ready(door)]
  earlier = each([near_door][..], [others_door][..], [])
  alone = quoted([ready(door)], earlier)
  expect outcome(quoted(lines, earlier))
    == ([:on_hold, :on_hold, alone.work[0].task, :on_hold, :repeat(2)], alone.total + 0.6)
}

test "a line on hold can't make a price too large" {
  per_word = Rates { ..german.per_word, new_text: Rate.units(Int.max_value()) }
  (dear, long) = (RateCard { ..german, per_word }, "ja ".repeat(101))
  expect quoted([held(long)], [], dear).total == 0
  expect quoted([ready(long)], [], dear) fails :price_too_large(0)
}
