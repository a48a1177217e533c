// The two lists of repairs that the mechanic offers for a ride.
import ./moves { Part }
import ./nearest
import ./request { Wish }
import ./ride { Ride }
import ./single_changes
import ./steps { Draft }
import ./words

pub type Repair { pub readonly draft: Draft, pub readonly text: Text, pub readonly granted: Size }

// The searches only go by the letters. What's offered has been ridden and judged as any phrase is.
fn Repair.new(take draft: Draft, wishes: [Wish]) -> Repair {
  text = draft.text()
  tried = Ride.of(text) else panic("a repair has 2 to 32 letters, in listed words")
  Repair { draft, text, granted: granted_by(tried, wishes) }
}

fn granted_by(tried: Ride, wishes: [Wish]) -> Size {
  if tried.is_home() { wishes.count(wish => wish.is_met_by(tried)) } else { 0 }
}

pub type Repairs {
  pub readonly wishes: List<Wish>,
  pub readonly to_get_home: List<Repair>,
  pub readonly to_grant_more: List<Repair>,
}

pub type Goal = get_home | grant_more

pub data Row { goal: Goal, position: Size }

pub fn Repairs.list(self, goal: Goal) -> [Repair] {
  match goal {
    :get_home => @to_get_home
    :grant_more => @to_grant_more
  }
}

pub fn Repairs.at(self, row: Row) -> read Repair? { @list(row.goal).get(row.position) }

pub fn repairs_for(ridden: Ride, wishes: [Wish], vocabulary: [Text] = words.all) -> Repairs {
  typed = ridden.phrase.words
  parts = vocabulary.map(word => Part(word))
  changes = single_changes.all_for(typed, wishes, parts)

  var to_get_home = List<Draft>()
  if not ridden.is_home() {
    to_get_home = single_changes.nearest(typed, changes)
    if to_get_home.is_empty() and nearest.repair_of(typed, parts) is some(draft) {
      to_get_home.push(draft)
    }
  }

  var to_grant_more = List<Draft>()
  if changes.map(change => change.granted).max() is some(most)
      and most > granted_by(ridden, wishes) {
    to_grant_more = single_changes.nearest(typed, changes.filter(change => change.granted == most))
  }

  Repairs {
    wishes,
    to_get_home: to_get_home.map(draft => Repair(draft, wishes)),
    to_grant_more: to_grant_more.map(draft => Repair(draft, wishes)),
  }
}
