// The two lists of repairs that the mechanic offers for a ride.
import ./letters { levels_in }
import ./moves { Part }
import ./nearest
import ./phrase
import ./request { Request, Wish }
import ./ride { Ride }
import ./run
import ./single_changes { SingleChange }
import ./single_word
import ./steps { Draft }
import ./words

pub type Repair { pub readonly draft: Draft, pub readonly text: Text, pub readonly granted: Size }
  claim @text == @draft.words.join(" ")

// Whether riding its text gets the car home, and grants just as many of these wishes as it says.
pub spec fn Repair.is_true_for(self, wishes: [Wish]) -> Bool {
  levels = levels_in(@draft.words)
  phrase.can_be_built(@text)
    and run.clears_every_letter(levels)
    and @granted == wishes.count(wish => wish.is_granted_on(levels))
}

// The searches only go by the letters. What's offered has been ridden and judged as any phrase is.
fn Repair.new(take draft: Draft, wishes: [Wish]) -> Repair {
  proved require steps.gets_home(draft.words)
  claim result.draft == draft and result.is_true_for(wishes)

  text = draft.text()
  tried = Ride.of(text) else panic("a repair's words are all listed")
  Repair { draft, text, granted: granted_by(tried, wishes) }
}

fn granted_by(tried: Ride, wishes: [Wish]) -> Size {
  claim result == request.count_granted(tried.phrase.levels, wishes)

  if tried.is_home() { wishes.count(wish => wish.is_met_by(tried)) } else { 0 }
}

pub type Repairs {
  pub readonly wishes: List<Wish>,
  pub readonly to_get_home: List<Repair>,
  pub readonly to_grant_more: List<Repair>,
}
  claim every repair in @to_get_home { repair.is_true_for(@wishes) }
  claim every repair in @to_grant_more { repair.is_true_for(@wishes) }

pub type Goal = get_home | grant_more

pub data Row { goal: Goal, position: Size }

pub fn Repairs.list(self, goal: Goal) -> [Repair] {
  match goal {
    :get_home => @to_get_home
    :grant_more => @to_grant_more
  }
}

pub fn Repairs.has(self, row: Row) -> Bool { row.position < @list(row.goal).size }

pub fn repairs_for(ridden: Ride, asked: Request) -> Repairs {
  claim result.wishes == asked.wishes and result.are_for(ridden)

  // After any stall a repair is offered, and no phrase that gets home is fewer changes away.
  claim result.to_get_home.is_empty() == ridden.is_home()
  claim every other: List<Text> {
    if steps.gets_home(other) and every word in other { words.is_listed(word) } {
      every repair in result.to_get_home {
        repair.draft.changes <= steps.changes_between(ridden.phrase.words, other)
      }
    }
  }

  claim every repair in result.to_get_home {
    single_word.is_obeyed_by(repair.draft.words, ridden.phrase.words, words.all)
  }

  // There's always some way home, since the rider's request came from one.
  prove steps.gets_home(asked.source.phrase.words)
  repairs_from(words.all, ridden, asked.wishes)
}

pub spec fn Repairs.are_for(self, ridden: Ride) -> Bool {
  (every repair in @to_get_home + @to_grant_more { repair.draft.is_repair_of(ridden.phrase.words) })
    // Nobody is sent to a repair that does no more for the rider than their own phrase did.
    and every repair in @to_grant_more {
      repair.draft.changes == 1
        and repair.granted > request.count_granted(ridden.phrase.levels, @wishes)
    }
}

fn repairs_from(vocabulary: [Text], ridden: Ride, wishes: [Wish]) -> Repairs {
  claim result.wishes == wishes and result.are_for(ridden)
  claim if ridden.is_home() { result.to_get_home.is_empty() }
  claim every repair in result.to_get_home {
    single_word.is_obeyed_by(repair.draft.words, ridden.phrase.words, vocabulary)
  }

  claim every other: List<Text> {
    if not ridden.is_home()
        and steps.gets_home(other)
        and every word in other { vocabulary.has(word) } {
      not result.to_get_home.is_empty() and every repair in result.to_get_home {
        repair.draft.changes <= steps.changes_between(ridden.phrase.words, other)
      }
    }
  }

  typed = ridden.phrase.words
  parts = vocabulary.map(word => Part(word))

  changes = single_changes.all_for(typed, wishes, parts)
  prove if single_word.can_be_kept(typed, vocabulary) { changes.any(single_word.is_addition) }
  to_grant_more = nearest_best(typed, changes, granted_by(ridden, wishes))

  // This takes the changes, so it comes last, where they needn't be copied.
  allowed = single_word.allowed(typed, changes)
  to_get_home = if ridden.is_home() { [] } else { nearest_home(typed, allowed, parts) }
  prove every draft in to_get_home { single_word.is_obeyed_by(draft.words, typed, vocabulary) }
  Repairs {
    wishes,
    to_get_home: to_get_home.map(draft => Repair(draft, wishes)),
    to_grant_more: to_grant_more.map(draft => Repair(draft, wishes)),
  }
}

// The nearest few repairs that these changes make, or with no changes, the nearest of all.
fn nearest_home(typed: [Text], changes: [SingleChange], parts: [Part]) -> List<Draft> {
  proved require every change in changes { change.repairs(typed) }
  proved require not steps.gets_home(typed)
  claim every draft in result { draft.is_repair_of(typed) }
  claim every other: List<Text> {
    if steps.gets_home(other) and moves.is_made_of(other, parts) {
      not result.is_empty()
        and every draft in result { draft.changes <= steps.changes_between(typed, other) }
    }
  }

  claim if not changes.is_empty() {
    every draft in result {
      any change in changes { draft.words == change.words_from(typed) }
    }
  }

  if not changes.is_empty() { return single_changes.nearest_few(typed, changes) }
  [nearest.repair_of(typed, parts) else return []]
}

fn nearest_best(typed: [Text], changes: [SingleChange], to_beat: Size) -> List<Draft> {
  proved require every change in changes { change.repairs(typed) }
  claim every draft in result { draft.is_repair_of(typed) and draft.changes == 1 }
  claim every draft in result {
    any change in changes {
      draft.words == change.words_from(typed) and change.granted > to_beat
    }
  }

  most = changes.map(change => change.granted).max() else return []
  if most <= to_beat { return [] }
  single_changes.nearest_few(typed, changes.filter(change => change.granted == most))
}
