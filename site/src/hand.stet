// What the player is doing to the frogs: which one is selected, and any drag that's under way.
import browser
import page
import extra/sortable/dragging
import ./game
import ./layout { Point, cell_width, drawing_width, size_reaching }
import ./rules/arrows { Arrow }
import ./rules/level { Level }
import ./rules/worksheet { Worksheet }

// A frog, and the point of the drawing that it's being dragged to. It has its level too, so that it
// can't be taken for a frog of some other pond.
data Grip { level: Level, frog: Size, pulled_to: Point? = none }

pub type Tool = sizes | arrows

pub var tool = Tool.sizes
var last_grip: Grip? = none
var lifted_frog: Size = 0
var pressed_at = dragging.Point { x: 0.0, y: 0.0 }

live grip: Grip? = if @last_grip?.level == game.level { @last_grip } else { none }

live drag = dragging.drag<Size>(
  on.lift: lift(value),
  on.follow: follow(),
  on.drop: drop(),
  on.cancel: if @grip?.pulled_to is not none { @last_grip = none },
)

pub live selected = @grip?.frog
pub live arrow_tip: Point? = if @tool == :arrows { @grip?.pulled_to } else { none }

// The worksheet as it would be if the drag ended here. Nothing is changed until it does.
pub live preview = after_drag(game.sheet, if @tool == :sizes { @grip } else { none })

fn after_drag(take sheet: Worksheet, held: Grip?) -> Worksheet {
  if held is some(Grip { frog, pulled_to: some(point), .. }) {
    pond = sheet.puzzle.pond
    sheet.choose(frog, min(size_reaching(pond.seats[frog], point), pond.room(frog)))
  }

  sheet
}

task let_go_in_a_new_pond {
  restart on game.level

  pick_up(:sizes)
}

pub fn pick_up(chosen: Tool) {
  let_go()
  @tool = chosen
}

pub fn let_go() {
  @drag.stop()
  @last_grip = none
}

pub fn select(frog: Size) { @last_grip = Grip { level: game.level, frog } }

// The first tap selects a frog. After that, a tap tries its next size or ends an arrow from it.
pub fn tap(frog: Size) {
  match (@tool, @selected) {
    (:sizes, some(held)) if held == frog => game.change(sheet => sheet.choose_next(frog))
    (:arrows, some(held)) => finish_arrow(held, frog)
    else => select(frog)
  }
}

fn finish_arrow(from: Size, end: Size?) {
  @last_grip = none
  if end is some(to) { game.change(sheet => sheet.draw_arrow(Arrow { from, to })) }
}

pub fn press(frog: Size, event: PointerEvent) {
  if @drag.begin(frog, event.handle, on_handle: true) {
    @pressed_at = dragging.Point { x: event.client_x, y: event.client_y }
  }
}

pub fn is_pressing() -> Bool { @drag.is_pressed }

fn lift(frog: Size) {
  @lifted_frog = frog
  @drag.capture_in(document.element("div#pond-frame"))
  follow()
}

fn follow() {
  box = page.rect("#pond") else return
  scale = F64(drawing_width(game.puzzle.pond.side)) / box.width
  point = Point { x: (@drag.pointer.x - box.x) * scale, y: (@drag.pointer.y - box.y) * scale }
  travel = (@drag.pointer.x - @pressed_at.x).hypot(@drag.pointer.y - @pressed_at.y) * scale
  if @grip?.pulled_to is not none or travel >= F64(cell_width / 2) {
    @last_grip = Grip { level: game.level, frog: @lifted_frog, pulled_to: point }
  }
}

fn drop() {
  // A press that never moved half a cell was just an unsteady tap.
  point = @grip?.pulled_to else return tap(@lifted_frog)
  if @tool == :arrows { return finish_arrow(@lifted_frog, frog_at(point)) }
  dropped = copy @preview
  select(@lifted_frog)
  game.change(sheet => sheet = dropped)
}

// Where frogs overlap, the last one is drawn on top.
fn frog_at(point: Point) -> Size? {
  (pond, sizes) = (game.puzzle.pond, game.sheet.sizes())
  pond.frogs().last_where(frog => size_reaching(pond.seats[frog], point) <= sizes[frog])
}
