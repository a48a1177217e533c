// The mechanic's lists of repairs, and the button that asks for them.
import icons { Icon }
import ./park
import ./rules/mechanic { Goal, Repair, Row }
import ./rules/plot { Visit }
import ./rules/wording

pub view AskButton() {
  // The lists are shown with as much of the track as the window has room for.
  fn ask() {
    park.ask_mechanic()
    Window.scroll_into_view("stage")
    Window.scroll_into_view("repairs")
    Window.focus("repairs")
  }

  <button id="ask" class="small ask" on.click={ask()}>
    <Icon name={icons.wrench}/>
    "Ask the mechanic"
  </button>
}

pub view RepairLists() {
  // Once a row has been tried, the ride's result has gone, and so has the button that asked.
  fn close() {
    park.dismiss_mechanic()
    Window.focus(if park.finished is none { "ride" } else { "ask" })
  }

  if park.visit is some(visit) {
    <section
      id="repairs"
      class="repairs"
      tabindex="-1"
      aria-label="The mechanic's repairs"
      on.keydown.escape={close()}
    >
      <header>
        <h2><Icon name={icons.wrench}/>"The mechanic"</h2>
        <button class="small" on.click={park.choose_repair(none)}>"Put mine back"</button>
        <button class="small" aria-label="Close the repairs" on.click={close()}>"Close"</button>
      </header>
      <div class="lists">
        if not visit.repairs.to_get_home.is_empty() {
          <div class="to-get-home">
            <h3>"To get home"</h3>
            <Rows visit={visit} goal={:get_home}/>
          </div>
        }
        <div class="to-grant-more">
          <h3>"To grant more wishes"</h3>
          if visit.repairs.to_grant_more.is_empty() {
            <p>"No single change grants more wishes."</p>
          } else {
            <Rows visit={visit} goal={:grant_more}/>
          }
        </div>
      </div>
    </section>
  }
}

view Rows(visit: Visit, goal: Goal) {
  <ol>
    for position, repair in visit.repairs.list(goal) key position {
      row = Row { goal, position }
      <li>
        <button class="plain" aria-pressed={visit.chosen == row} on.click={park.choose_repair(row)}>
          <RepairedPhrase repair={repair}/>
          <small class="changes">{wording.changes(repair.draft)}</small>
          <small class="granted">"Wishes: {repair.granted} of {visit.repairs.wishes.size}"</small>
        </button>
      </li>
    }
  </ol>
}

view RepairedPhrase(repair: Repair) {
  <span class="repaired">
    for i, step in repair.draft.steps.filter(step => step.new_word() is not none) key i {
      word = step.new_word() else continue
      if i > 0 { " " }
      if step.is_change() { <ins>{word}</ins> } else { {word} }
    }
  </span>
}
