// The page's state: the phrase that's being built, and the car's trip along it.
import ./address
import ./queue
import ./rules/mechanic { Row }
import ./rules/music
import ./rules/phrase
import ./rules/playback
import ./rules/plot { Plot }
import ./rules/ride { Ride }
import ./sound
import ./tab_memory

// A hidden tab gets no frames, so a longer gap between two of them counts as this many seconds.
const longest_frame = 0.25

var plot = Plot(address.linked_text() else tab_memory.kept.phrase)
pub var shows_reach = false
pub var seconds = 0.0

pub live text = @plot.text
pub live layout = @plot.layout
pub live trip = @plot.trip
pub live visit = @plot.visit
pub live problem = phrase.problem_with(@text)

pub live car = @trip?.car_at(@seconds) else playback.waiting_car
pub live is_moving = @trip is some(current) and @seconds < current.duration()
live has_verdict = @trip is some(current) and @seconds >= current.verdict_time()

// The ride, once the player has seen whether it gets home.
pub live finished: Ride? = if @has_verdict { @trip?.ride } else { none }
pub live is_pleased = @finished is some(tried) and queue.rider.request.is_met_by(tried)

// A row's count of wishes is for the rider whose turn it is.
tested claim if @visit is some(current) { current.repairs.wishes == queue.rider.request.wishes }

pub fn set_text(typed: Str) {
  @plot = Plot(typed)
  remember_text()
}

fn remember_text() {
  tab_memory.keep_phrase(@plot.text)
  address.forget(:ride)
}

pub fn ask_mechanic() { @plot.ask_mechanic(queue.rider.request) }

// With no row, this puts the player's own text back.
pub fn choose_repair(row: Row?) {
  @plot.choose(row)
  remember_text()
}

pub fn dismiss_mechanic() { @plot.dismiss_mechanic() }

pub fn call_rider(position: Size) {
  if not queue.is_turn_of(position) { @plot.end_turn() }
  queue.call(position)
}

pub fn set_shows_reach(is_on: Bool) { @shows_reach = is_on }

pub fn send_car() {
  if not @plot.send_car() { return }
  @seconds = 0.0
  sound.wake()
  Window.scroll_into_view("stage")
}

pub fn skip_to_end() { advance_to(F64.infinity()) }

task keep_time {
  run while @is_moving

  var last_frame = await Window.next_frame()
  loop {
    now = await Window.next_frame()
    time = @seconds + min((now - last_frame) / 1000.0, longest_frame)
    for cue in music.cues_between(@trip else return, @seconds, time) { sound.play(cue) }
    advance_to(time)
    last_frame = now
  }
}

fn advance_to(time: F64) {
  current = @trip else return
  is_verdict_due = not @has_verdict and time >= current.verdict_time()
  @seconds = min(time, current.duration())
  if is_verdict_due { queue.judge(current.ride) }
}
