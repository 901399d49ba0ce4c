// Choosing a frog's size and crossing its sizes out, which are separate marks.
import random
import test_tabs { BrowserTab, css, open_tab }
import ./helpers {
  bellies, cell, cross_out, crossed_out, drag_through, floating_sizes, frog, label_texts, line_up,
  remark,
}

with test_tabs

// The selected frog's.
fn belly(tab: BrowserTab) -> Text {
  label_texts(tab, ".frog[aria-pressed=true]", ".size").join("")
}

test "a first tap selects a frog, and later ones go round its sizes" {
  tab = open_tab("/")
  for belly in ["?", "1", "3", "5", "?"] {
    tab.click(frog("Ada"))
    expect bellies(tab) == "{belly} 3 ? 3"
  }
}

test "a finger's taps do the same" {
  tab = open_tab("/")
  for belly in ["?", "1", "3"] {
    tab.tap(frog("Ada"))
    expect bellies(tab) == "{belly} 3 ? 3"
  }
}

test "a given size can't be changed" {
  tab = open_tab("/")
  tab.click(frog("Bo"))
  tab.click(frog("Bo"))
  expect bellies(tab) == "? 3 ? 3" and tab.is_visible("This size is given: 3 wide.")
}

test "sizes can be crossed out until one is left, and choosing that one again clears it" {
  tab = open_tab("/")
  tab.click(frog("Cy"))
  expect tab.texts(css(".choose")) == ["1", "3", "5"]
  tab.click("Cross out 3")
  expect floating_sizes(tab) == ["1·5"]
  tab.click("Cross out 1")
  expect bellies(tab) == "? 3 5 3" and tab.is_disabled("Cross out 5")
  tab.click("Size 5")
  expect bellies(tab) == "? 3 ? 3" and tab.count(css(".options")) == 0
}

test "sizes and arrows can be entered from the keyboard" {
  tab = open_tab("/")
  tab.press_in(frog("Ada"), "enter")
  for (key, belly) in [
    ("5", "5"), ("7", "5"), ("backspace", "?"), ("ctrl+z", "5"), ("ctrl+shift+z", "?"), ("3", "3"),
  ] {
    tab.press(key)
    expect bellies(tab) == "{belly} 3 ? 3"
  }

  tab.press("a")
  tab.press_in(frog("Bo"), "enter")
  tab.press_in(frog("Ada"), "space")
  expect line_up(tab) == "Bo Ada Cy Dot"
}

test "taps go round the sizes that aren't crossed out" {
  tab = open_tab("/?pond=12")
  tab.click(frog("Gus"))
  cross_out(tab, [1, 5])
  for expected in ["3", "7", "?", "3"] {
    tab.click(frog("Gus"))
    expect belly(tab) == expected and crossed_out(tab) == "1 5"
  }
}

test "a choice and the crossings-out are both saved, and both undone" {
  tab = open_tab("/?pond=12")
  tab.click(frog("Gus"))
  cross_out(tab, [1, 5])
  tab.click("Size 7")
  tab.reload()
  tab.click(frog("Gus"))
  expect belly(tab) == "7" and crossed_out(tab) == "1 5" and tab.is_disabled("Cross out 7")
  tab.press("backspace")
  expect belly(tab) == "?" and floating_sizes(tab) == ["3·7"]
  tab.press("5")
  expect belly(tab) == "5" and crossed_out(tab) == "1"
  tab.click("Undo")
  expect belly(tab) == "?" and floating_sizes(tab) == ["3·7"]
}

test "a frog with one size left keeps it at a tap, and gets them all back when it's cleared" {
  tab = open_tab("/?pond=1")
  tab.click(frog("Cy"))
  cross_out(tab, [1, 3])
  expect belly(tab) == "5"
  tab.click(frog("Cy"))
  expect belly(tab) == "5" and crossed_out(tab) == "1 3"
  tab.press("backspace")
  expect belly(tab) == "?" and crossed_out(tab) == ""
}

test "a drag brings back the size that it ends on, and none that it passes" {
  tab = open_tab("/?pond=1")
  tab.click(frog("Cy"))
  cross_out(tab, [3, 5])
  drag_through(tab, [cell(7, 4), cell(7, 5), cell(7, 6)])
  expect belly(tab) == "5" and crossed_out(tab) == "3"
}

test "the ox clears the crossings-out only if the right size is among them" {
  tab = open_tab("/?pond=1")
  for (crossed, still_crossed) in [(1, "1"), (5, "")] {
    tab.click(frog("Cy"))
    cross_out(tab, [crossed])
    tab.click("Size 3")
    tab.click("Hint")
    expect remark(tab) == "I'd look again at Cy. You've ruled out the right size."
    tab.click("Clear it")
    tab.click(frog("Cy"))
    expect belly(tab) == "?" and crossed_out(tab) == still_crossed
    tab.click("Start over")
    tab.press("escape")
  }
}

// A plain model of the player's notes on Gus, in pond 12.
data Notes { crossed: List<Int> = [], choice: Int? = none }

type Move = button(Int) | digit(Int) | cross(Int) | tap | backspace | start_over

const gus_sizes: List<Int> = [1, 3, 5, 7]

fn Notes.left(self) -> List<Int> { gus_sizes.filter(size => not @crossed.has(size)) }

fn Notes.width(self) -> Int? {
  if @left() is [only] { only } else { @choice }
}

fn Notes.after(self, move: Move) -> Notes {
  match move {
    :button(size) => @after(if @width() == size { :backspace } else { :digit(size) })
    :digit(size) => Notes { crossed: @crossed.filter(other => other != size), choice: size }
    :cross(size) if @width() == size => self
    :cross(size) => Notes {
      ..self,
      crossed: gus_sizes.filter(other => @crossed.has(other) != (other == size)),
    }
    :tap if @left().size == 1 => self
    :tap => Notes { ..self, choice: @left().first_where(size => size > (@choice else 0)) }
    :backspace if @left().size > 1 => Notes { ..self, choice: none }
    :backspace | :start_over => Notes {}
  }
}

fn make(tab: BrowserTab, move: Move) {
  match move {
    :button(size) => tab.press_in("Size {size}", "enter")
    :digit(size) => tab.press_in(frog("Gus"), "{size}")
    :cross(size) => {
      button = css(".cross[aria-label$=' {size}']")
      if tab.is_enabled(button) { tab.press_in(button, "enter") }
    }
    :tap => tab.press_in(frog("Gus"), "enter")
    :backspace => tab.press_in(frog("Gus"), "backspace")
    :start_over => tab.press_in("Start over", "enter")
  }
}

fn expect_shown(tab: BrowserTab, notes: Notes) {
  expect crossed_out(tab) == notes.crossed.map(size => "{size}").join(" ")
  expect belly(tab) == (notes.width().map(size => "{size}") else "?")
}

test "any moves on a frog match a plain model, and are undone, redone and saved" {
  set_time_limit(120s)
  var rng = random.new(each(1, 2, 3)), notes = Notes {}
  tab = open_tab("/?pond=12")
  tab.press_in(frog("Gus"), "enter")
  for turn in 1..=60 {
    size = gus_sizes[rng.below(4)]
    moves: List<Move> = [:button(size), :digit(size), :tap, :tap, :backspace]
    move = if turn == 45 {
      Move.start_over
    } else if rng.chance(0.5) {
      :cross(size)
    } else {
      moves[rng.below(moves.size)]
    }

    make(tab, move)
    if notes.after(move) != notes {
      tab.press_in(frog("Gus"), "ctrl+z")
      expect_shown(tab, notes)
      tab.press("ctrl+shift+z")
    }

    if turn % 20 == 0 {
      tab.reload()
      tab.press_in(frog("Gus"), "enter")
    }

    notes = notes.after(move)
    expect_shown(tab, notes)
  }
}
