// The ox, who watches from the bank and comments.
import ./crossing
import ./game
import ./hinting
import ./remarks { Remark }
import ./show

live remark = choose_remark()

fn choose_remark() -> Remark {
  if hinting.hint is some(hint) { return Remark { words: hinting.wording(hint) } }
  if crossing.count is some(count) { return remarks.on_crossing_out(count) }
  if show.is_playing {
    return Remark { words: "Deep breaths, everyone. One at a time…" }
  }

  if show.verdict is some(verdict) and remarks.on_losing(game.sheet, verdict) is some(why) {
    return why
  }

  // A circle that's drawn after the win still has to be flagged.
  if show.is_won and (show.verdict is not none or game.red_arrows.is_empty()) {
    return remarks.on_winning(game.sheet)
  }

  remarks.on_work(game.sheet) else Remark { words: game.level.advice() }
}

pub view Ox() {
  <div id="ox" class="ox" data-mood={@remark.mood.name}>
    <OxHead/>
    <div class="speech" tabindex="-1">
      <p id="remark" role="status">{@remark.words}</p>
      if hinting.hint is some(hint) and hinting.offer(hint) is some(offer) {
        <button class="small primary" on.click={hinting.accept()}>{offer}</button>
      }
    </div>
  </div>
}

view OxHead() {
  <svg viewBox="-50 -48 100 100" role="img" aria-label="The ox">
    for side in [-1, 1] {
      <g transform="scale({side} 1)">
        <path class="horn" d="M16 -24Q38 -22 40 -44Q53 -14 22 -11Z"/>
        <path class="hide" d="M22 -10Q38 -14 46 -2Q34 8 22 1Z"/>
      </g>
    }
    <path class="hide" d="M-25 -12Q-24 -28 0 -28Q24 -28 25 -12L23 26H-23Z"/>
    <path class="forelock" d="M-17 -25Q0 -38 17 -25Q16 -14 9 -19Q4 -9 -2 -18Q-12 -10 -17 -25Z"/>
    <rect class="muzzle" x="-27" y="11" width="54" height="30" rx="15"/>
    <path class="nose-ring" d="M-9 26A12 12 0 1 0 9 26"/>
    for side in [-1, 1] {
      <g transform="scale({side} 1)">
        <ellipse class="dark" cx="10" cy="24" rx="3.2" ry="4"/>
        <circle class="eye" cx="12" cy="-1" r="6.5"/>
        <circle class="dark" cx="11.5" cy="0" r="2.2"/>
        <path class="hide lid" d="M5.5 -1a6.5 6.5 0 0 1 13 0z"/>
      </g>
    }
  </svg>
}
