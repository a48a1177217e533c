// The rider whose turn it is, what they ask for, and the queue behind them.
import icons { Icon }
import ./park
import ./queue
import ./rules/request { Wish }
import ./rules/riders
import ./rules/wording

pub view RiderCard() {
  live request = queue.rider.request

  <section class="rider" class.pleased={park.is_pleased} aria-label="The rider">
    <div class="who">
      <span class="face" aria-hidden="true">{queue.rider.face}</span>
      <div>
        <h2>{queue.rider.name}</h2>
        <p class="remark" aria-live="polite">"“{wording.remark(queue.rider, park.finished)}”"</p>
      </div>
    </div>
    <div>
      <h3>"Asks for"</h3>
      <ul class="wishes">
        for i, wish in @request.wishes key i { <WishRow wish={wish}/> }
      </ul>
    </div>
    <Offers/>
    <Queue/>
  </section>
}

// A wish is only judged by a ride that got home.
view WishRow(wish: Wish) {
  if park.finished is some(ride) and ride.is_home() {
    is_met = wish.is_met_by(ride)
    <li class={if is_met { "met" } else { "missed" }}>
      <Icon name={if is_met { icons.circle_check } else { icons.circle_x }}/>
      <span class="sr-only">
        if is_met { "Met: " } else { "Missed: " }
      </span>
      <span class="wish">{wording.wish(wish)}</span>
      <span class="measure">{wording.measure(wish, ride)}</span>
    </li>
  } else {
    <li><Icon name={icons.circle_dashed}/><span class="wish">{wording.wish(wish)}</span></li>
  }
}

view Offers() {
  live words = queue.rider.request.source.phrase.words

  fn call_next() {
    park.call_rider(queue.first_waiting(queue.number))
    Window.focus("phrase")
  }

  <div class="offers">
    if park.is_pleased {
      <button class="small next" on.click={call_next()}>
        "Next rider"<Icon name={icons.arrow_right}/>
      </button>
    } else if queue.saved_answer is some(answer) {
      <button class="small" on.click={park.set_text(answer)}>"Rebuild “{answer}”"</button>
    } else {
      <button
        class="small"
        disabled={queue.hints_given >= @words.size}
        on.click={queue.give_hint()}
      >
        <Icon name={icons.lightbulb}/>
        "Hint"
      </button>
      <p class="hint" aria-live="polite">
        if queue.hints_given > 0 { {wording.hint(@words, queue.hints_given)} }
      </p>
    }
  </div>
}

// The queue has no end, so it's shown one stretch at a time.
view Queue() {
  live first = queue.number - queue.number % riders.regular_count

  <nav aria-label="The queue">
    <button
      class="plain"
      aria-label="Earlier riders"
      disabled={@first == 0}
      on.click={park.call_rider(@first - riders.regular_count)}
    >
      <Icon name={icons.chevron_left}/>
    </button>
    for position in @first..@first + riders.regular_count {
      is_done = queue.has_pleased(position)
      <button
        class="plain"
        class.done={is_done}
        aria-label="Rider {position + 1}{if is_done { ", pleased" } else { "" }}"
        aria-pressed={queue.is_turn_of(position)}
        on.click={park.call_rider(position)}
      >
        {riders.face_at(position)}
      </button>
    }
    <button
      class="plain"
      aria-label="Later riders"
      on.click={park.call_rider(@first + riders.regular_count)}
    >
      <Icon name={icons.chevron_right}/>
    </button>
  </nav>
}
