// Decides what has to be done with each line in one language, and which price band that is in.

import ./likeness
import ./markup { TagList }
import ./memory { Match }
import ./placeholders
import ./ranking
import ./script { Utterance }
import ./similarity { Score }
import ./translation { Translation }

// The price bands. A near band is named after its lowest score.
pub type Band = reused | repeated | review | near_95 | near_85 | near_75 | new_text | on_hold

// Why a translation of the very same text still needs a review. C++ knows these by their
// positions, so a new one goes last. `doubt_about` says which is given when several apply.
pub type Doubt = other_context | broken_placeholders | disputed | broken_markup

// An earlier translation of the same text, by its position, and the reason to check it.
pub data Review { translation: Size, doubt: Doubt }

// The closest earlier translation, by its position, and how alike the source texts are.
pub data NearMatch { translation: Size, score: Score }

// What to do with a line. `reuse` holds the position of an earlier translation, and `repeat` that
// of the line whose new translation is to be copied.
pub type Task =
  | reuse(Size)
  | repeat(Size)
  | review(Review)
  | revise(NearMatch)
  | translate
  | on_hold

// One line's entry in a work list.
pub data WorkItem { task: Task, band: Band, words: Size }

pub fn Task.band(self) -> Band {
  claim every band: Band { (result == band) == band.covers(self) }

  match self {
    :reuse(_) => :reused
    :repeat(_) => :repeated
    :review(_) => :review
    :revise(near) if near.score >= 95 => :near_95
    :revise(near) if near.score >= 85 => :near_85
    :revise(_) => :near_75
    :translate => :new_text
    :on_hold => :on_hold
  }
}

// The tasks that each band is for.
pub spec fn Band.covers(self, task: Task) -> Bool {
  match self {
    :reused => task is :reuse(_)
    :repeated => task is :repeat(_)
    :review => task is :review(_)
    :near_95 => task is :revise(near) and 95 <= near.score <= 99
    :near_85 => task is :revise(near) and 85 <= near.score <= 94
    :near_75 => task is :revise(near) and 75 <= near.score <= 84
    :new_text => task is :translate
    :on_hold => task is :on_hold
  }
}

// Returns a task for each line. Only the match at a line's first occurrence is read.
pub fn plan(
  lines: [Utterance],
  firsts: [Size],
  matches: [Match?],
  earlier: [Translation],
  tags: TagList,
) -> List<Task> {
  proved require script.are_first_occurrences(firsts, lines) and matches.size == lines.size

  claim result.size == lines.size
  claim every at, task in result {
    if firsts[at] == at { fits_match(task, lines[at], matches[at], earlier, tags) }
  }

  claim every at, task in result { follows_first(task, at, firsts[at], result[firsts[at]]) }

  var tasks = List<Task>()
  for at, line in lines {
    first = firsts[at]
    task: Task = if first == at {
      task_for(line, matches[at], earlier, tags)
    } else if tasks[first] is :reuse(_) | :on_hold {
      tasks[first]
    } else {
      :repeat(first)
    }

    tasks.push(task)
  }

  tasks
}

// What a line calls for by itself, going by the README's table of bands.
pub spec fn Task.suits(
  self,
  line: Utterance,
  language: Str,
  earlier: [Translation],
  tags: TagList,
) -> Bool {
  if line.is_on_hold { return self is :on_hold }

  match self {
    :reuse(at) => ranking.is_closest(at, line, language, earlier, tags)
      and earlier[at].source == line.text
      and first_doubt(earlier[at], line, earlier, tags) is none
    :review(review) => ranking.is_closest(review.translation, line, language, earlier, tags)
      and earlier[review.translation].source == line.text
      and first_doubt(earlier[review.translation], line, earlier, tags) == review.doubt
    :revise(near) => ranking.is_closest(near.translation, line, language, earlier, tags)
      and near.score == likeness.score(line.text, earlier[near.translation].source, tags)
    :translate => ranking.is_new(line.text, language, earlier, tags)
    :repeat(_) | :on_hold => false
  }
}

pub spec fn first_doubt(
  found: Translation,
  line: Utterance,
  earlier: [Translation],
  tags: TagList,
) -> Doubt? {
  if not placeholders.are_intact(line.text, found.target) { return :broken_placeholders }
  if not markup.is_intact(line.text, found.target, tags.entries) { return :broken_markup }
  if not ranking.is_of(found, line) { return :other_context }
  if ranking.has_other_wording(found.target, line, found.language, earlier, tags) {
    return :disputed
  }

  none
}

// The task suits the line, in whichever language this is its best match.
pub spec fn fits_match(
  task: Task,
  line: Utterance,
  found: Match?,
  earlier: [Translation],
  tags: TagList,
) -> Bool {
  every language: Text {
    if memory.is_best_match(found, line, language, earlier, tags) {
      task.suits(line, language, earlier, tags)
    }
  }
}

// A later occurrence is reused or on hold if the first one is, and otherwise repeats it.
pub spec fn follows_first(task: Task, at: Int, first: Size, first_task: Task) -> Bool {
  if at == first { return task is not :repeat(_) }
  if first_task is :reuse(_) | :on_hold { task == first_task } else { task == :repeat(first) }
}

fn task_for(line: Utterance, found: Match?, earlier: [Translation], tags: TagList) -> Task {
  claim fits_match(result, line, found, earlier, tags) and result is not :repeat(_)

  if line.is_on_hold { return :on_hold }

  closest = found else return :translate
  translation = closest.translation
  if earlier[translation].source != line.text {
    return :revise(NearMatch { translation, score: closest.score })
  }

  match doubt_about(earlier[translation], line, closest.is_disputed, tags) {
    some(doubt) => :review(Review { translation, doubt })
    none => :reuse(translation)
  }
}

fn doubt_about(
  translation: Translation,
  line: Utterance,
  is_disputed: Bool,
  tags: TagList,
) -> Doubt? {
  if not placeholders.agree(line.text, translation.target) { return :broken_placeholders }
  if not markup.agree(line.text, translation.target, tags) { return :broken_markup }
  if not translation.has_context_of(line) { return :other_context }
  if is_disputed { :disputed } else { none }
}

// Returns the work list for lines with these tasks and these numbers of words.
pub fn list(tasks: [Task], word_counts: [Size]) -> List<WorkItem> {
  List.filled_by(tasks.size, at => WorkItem {
    task: tasks[at],
    band: tasks[at].band(),
    words: word_counts[at],
  })
}
