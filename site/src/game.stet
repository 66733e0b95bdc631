// The player's games, and how their moves play out in real time.
import locale
import tab
import time
import ./booth { Booth }
import ./coach
import ./level { Level }
import ./panels
import ./saved
import ./session { Session }
import ./shift { Move, News }
import ./sound
import ./special { Number }

// The bell rings at the margin, and this much later the carriage sets off by itself.
const bell_pause = 500ms

// app.css slides the carriage back in the same time.
const return_time = 1500ms

// The last drink is seen to go before the day is summed up.
const closing_pause = 1400ms

// A move and what came of it. Each has a new number, so that its animations start afresh.
pub data Stroke { number: Int, move: Move, news: List<News> }

var booth = Booth(fresh_session(:day(saved.keepsakes.day_to_resume())))

// Every level has a game of its own, so looking at another loses nothing.
var set_aside = Map<Level, Session>()

// The special that its tab stands for.
pub var special_number = todays_special()
var has_seen_specials = false

pub var stroke: Stroke? = none
var stroke_count = 0

// Whether the player has made a move since coming to this level. The margin's own return isn't one.
var has_typed = false

pub live setup = @booth.own.setup
pub live level = @setup.level()
pub live shift = @booth.front().shift
pub live can_undo = @booth.front().can_undo()
pub live is_showing = @booth.is_showing()

// The keys are locked from the bell until the carriage is home.
pub live is_locked = @shift.carriage.is_at_margin() or roll_back.running
pub live is_rolling_back = roll_back.running

// The rush stands still behind a dialog or in a hidden tab.
live is_paused = @level.is_rush() and (panels.current is not none or not tab.visible)

fn fresh_seed() -> Int { Random.below(1_000_000_000) }

fn fresh_session(level: Level) -> Session { Session(level.set_up(), fresh_seed()) }

fn todays_special() -> Number {
  now = Clock.now()
  special.number_on(locale.local_date(now) else time.date(now))
}

// The page may have been open since yesterday, so the first look at the Specials checks the date.
pub fn choose_tab(level: Level) {
  is_first_look = level is :special(_) and not @has_seen_specials
  choose(if is_first_look { :special(todays_special()) } else { level })
}

pub fn choose(level: Level) {
  if level == @level { return }
  come_to_rest()
  chosen = @set_aside.swap_remove(level) else fresh_session(level)
  left = replace(edit @booth, Booth(chosen)).own
  @set_aside[left.setup.level()] = left
  if level is :special(number) {
    @special_number = number
    @has_seen_specials = true
  }
}

pub fn start_over() {
  claim never uses Storage

  come_to_rest()
  @booth.start_over(fresh_seed())
}

// Unlike Start over, this leaves nothing to undo.
pub fn play_again() {
  come_to_rest()
  @booth = Booth(Session(@setup, fresh_seed()))
}

pub fn start_showing() {
  come_to_rest()
  @booth.start_showing()
}

pub fn end_showing() {
  come_to_rest()
  @booth.end_showing()
}

pub fn can_play(move: Move) -> Bool { not @is_locked and @booth.allows(move) }

pub fn is_lit(move: Move) -> Bool {
  can_play(move) and (@is_showing or (@level.has_lamps() and coach.is_lit(@shift, move)))
}

pub fn play(move: Move) {
  if not can_play(move) { return }
  @has_typed = true
  follow_up(move, @booth.play(move))
}

pub fn undo() {
  claim never uses Storage

  if not @can_undo { return }
  come_to_rest()
  @booth.undo()
}

fn come_to_rest() {
  roll_back.stop()
  @stroke = none
  @has_typed = false
}

fn play_by_itself(move: Move) { follow_up(move, @booth.play_by_itself(move)) }

fn follow_up(move: Move, news: List<News>) {
  // A quiet tick leaves the last stroke on show.
  if move is :wait and news.is_empty() { return }

  @stroke_count += 1
  @stroke = Stroke { number: @stroke_count, move, news }
  if move is :carriage_return { roll_back() }
  for item in news {
    if item is :served(drink) and not @booth.is_showing() { saved.keep(drink, @booth) }
  }

  sound.accompany(move, news, @shift)
}

action roll_back() {
  restart if running

  await sleep(return_time)
}

task return_at_margin {
  run while @shift.carriage.is_at_margin() and not @shift.is_over() and not @is_paused
  restart on @level, @is_showing

  await sleep(bell_pause)
  play_by_itself(:carriage_return)
}

task rush_clock {
  run while @level.is_rush() and @has_typed and not @shift.is_over() and not @is_paused

  loop {
    await sleep(1s)
    play_by_itself(:wait)
  }
}

task sum_up {
  run while @shift.is_over() and @stroke is not none and not @is_showing

  await sleep(closing_pause)
  if panels.current is none { panels.open(:summary) }
}
