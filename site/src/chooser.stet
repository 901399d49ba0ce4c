// The dialog in which to choose a pond.
import icons { Icon }
import ./game
import ./rules/difficulty { Difficulty }
import ./rules/lessons { lessons }
import ./rules/level { Level }
import ./rules/worksheet { Worksheet }
import ./thumbnail { Thumbnail }

pub view Chooser(on.choose: Level) {
  <div class="lessons">
    for number in 1..=lessons.size {
      <LessonCard lesson={:lesson(number)} on.choose={on.choose(:lesson(number))}/>
    }
  </div>
  <h3>"Wild ponds " <small>"Each has its own address, which you can send to a friend."</small></h3>
  <div class="wild">
    <button class="primary" on.click={on.choose(game.pond_of_the_day())}>
      <Icon name={icons.sun}/>"Today's pond"
    </button>
    for difficulty in Difficulty.all {
      <button on.click={on.choose(game.new_wild_pond(difficulty))}>
        "{difficulty.label}: {difficulty.frogs} frogs"
      </button>
    }
  </div>
}

view LessonCard(lesson: Level, on.choose) {
  live puzzle = lesson.puzzle()
  is_solved = game.is_solved(lesson)

  <button
    class="plain lesson"
    aria-label={if is_solved { "{lesson.title()}, solved" } else { lesson.title() }}
    aria-current={if game.level == lesson { "true" }}
    on.click={on.choose()}
  >
    <Thumbnail
      pond={@puzzle.pond}
      sizes={if is_solved { @puzzle.sizes } else { Worksheet(@puzzle).sizes() }}
    />
    <span>{lesson.title()}</span>
    if is_solved { <span class="tick"><Icon name={icons.check}/></span> }
  </button>
}
