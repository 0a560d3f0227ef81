// Makes the years pass.
import ./crowns
import ./years

const step_time = 200ms
const coronation_time = 1400ms

// A house that lasts longer than this many years passes several at each step.
const most_steps = 250

pub var is_playing = false

pub live previous_handover: Int? = crowns.handovers.last_where(year => year < years.year)
pub live next_handover: Int? = crowns.handovers.first_where(year => year > years.year)

task pass_years {
  run while @is_playing

  await sleep(step_time)
  while years.year < years.last {
    stride = (years.last - years.first).ceil_div(most_steps)
    years.show(min(years.year + stride, @next_handover else years.last))
    await sleep(if crowns.handovers.has(years.year) { coronation_time } else { step_time })
  }

  @is_playing = false
}

pub fn toggle() {
  @is_playing = not @is_playing
  if @is_playing and years.year == years.last { years.show(years.first) }
}

pub fn pause() { @is_playing = false }

// Choosing a year by hand stops the play.
pub fn go_to(year: Int) {
  pause()
  years.show(year)
}

pub fn skip_back() { go_to(@previous_handover else years.first) }
pub fn skip_ahead() { go_to(@next_handover else years.last) }
