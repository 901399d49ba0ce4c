// Plays out the line-up, a frog at a time, and then gives the verdict.
import ./game
import ./hand
import ./rules/puffing { puff }
import ./rules/square { FrogSize }
import ./rules/verdict { Verdict, judge }
import ./sound

// How many frogs have puffed, or none if the pond is showing the player's own sizes.
pub var turns_taken: Size? = none

live judgment = judge(game.sheet)
live outcome = puff(game.puzzle.pond, game.sheet.order)

pub live is_playing = play.running

pub live verdict: Verdict? = if @turns_taken is not none and not @is_playing {
  @judgment
} else {
  none
}

pub live is_won = game.is_solved(game.level) and @judgment == :solved and not @is_playing

// The size at which each frog is drawn, or none for one that's still on its lily pad.
pub live drawn_sizes = game.puzzle.pond.frogs().map(frog => drawn_size(frog))

fn drawn_size(frog: Size) -> FrogSize? {
  taken = @turns_taken else return hand.preview.size_of(frog)
  if game.sheet.order.turn_of(frog) < taken { @outcome[frog] } else { none }
}

pub fn has_strayed(frog: Size) -> Bool { @verdict is some(:strayed(stray, _, _)) and stray == frog }

// It stops at the first frog that goes wrong, so that the player can see what was there by then.
pub action play() {
  skip if running

  hand.let_go()
  frogs = copy game.sheet.order.frogs
  @turns_taken = 0
  await sleep(700ms)
  for turn, frog in frogs {
    @turns_taken = turn + 1
    sound.croak(@outcome[frog])
    await sleep(if frogs.size > 6 { 400ms } else { 600ms })
    if @judgment is :strayed(stray, _, _) and stray == frog { return }
  }

  if @judgment == :solved { game.record_if_solved() }
}

pub fn stop() {
  play.stop()
  @turns_taken = none
}

// A show is about the worksheet that it started with, so any change ends it.
task stop_at_a_change {
  restart on game.sheet

  stop()
}

task stop_when_a_frog_is_picked {
  run while hand.selected is not none

  stop()
}
