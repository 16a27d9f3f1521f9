// The park that's being built, the tool in hand, and the steps that can be undone.
import json { Json }
import storage
import extra/undo
import widgets/toasts
import ../rules/forecast
import ../rules/grid { Cell }
import ../rules/park { Park, Refusal, Time }
import ../rules/railings
import ../rules/sketch
import ../rules/tools { Stroke, Tool }
import ../rules/venue { Venue }

// These are kept by `venue.save_key`.
data Parks { sketches: Map<Text, Text> = Map() }
Parks is Json

live saved = storage.slot("parks", Parks {})

// This tab's steps at each venue and time, and the park that they led to.
data Steps { history: undo.History<Park>, led_to: Park }
var steps = Map<(Venue, Time), Steps>()

// Each tab keeps to its own venue and time, and a new one starts at the last that were chosen.
live last_visited = storage.slot("venue", Text(""))
pub var current = Venue.from_name(@last_visited.value) else :green
live last_time = storage.slot("time", Text(""))
pub var time = Time.from_name(@last_time.value) else :day

pub live is_night = @time == :night
pub live target = @current.target_at(@time)

pub var tool = Tool.pave(:path)
var stroke: Stroke? = none

live settled = park_saved_for(@time)

// What this venue has saved for that time, built on the plot that's showing.
fn park_saved_for(saved_time: Time) -> Park {
  if @saved.value.sketches.get(venue.save_key(@current, saved_time)) is some(drawing) {
    sketch.build(@current.plot(@time), drawing)
  } else {
    @current.starter(@time)
  }
}

// Steps only count while the park is as they left it, or Undo would wipe out another tab's work.
live own_history = if @steps.get((@current, @time)) is some(own) and own.led_to == @settled {
  own.history
} else {
  undo.History<Park>.new(max_steps: 200)
}

// This includes a stroke that's still being drawn.
pub live line =
  railings.join(if @stroke is some(stroke) { stroke.applied_to(@settled).0 } else { @settled })

pub live reveals = forecast.reveals(@line)
pub live is_drawing = @stroke is not none
pub live can_undo = @own_history.can_undo()
pub live can_redo = @own_history.can_redo()

pub fn switch_to(place: Venue, new_time: Time) {
  cancel_stroke()
  @current = place
  @time = new_time
  @last_visited.set(place.name)
  @last_time.set(new_time.name)
  if new_time == :day and @tool == :post(:lamp) { @tool = :pave(:path) }
}

pub fn pick(chosen: Tool) { @tool = chosen }

pub fn begin_stroke(cell: Cell) { @stroke = Stroke(@tool, cell) }

pub fn drag_to(cell: Cell) {
  if edit @stroke is some(stroke) { stroke.drag_to(cell) }
}

pub fn cancel_stroke() { @stroke = none }

pub fn end_stroke() {
  (built, refusals) = (@stroke.take() else return).applied_to(@settled)
  replace_park(built)
  for reason in refusals { toasts.show(explain(reason), kind: :warning) }
}

fn explain(refusal: Refusal) -> Text {
  match refusal {
    :too_dear(short_by) =>
      "You're {short_by.with_noun("coin", "coins")} short. Erasing gives a full refund."
    :bad_ground(:water) => "Only a bridge can go on water."
    :bad_ground(:tree) => "The trees were here first."
    :bad_ground(_) => "The gate, the platform and the ride have to stay clear."
    :already_built(spectacle) => "There's only one {spectacle.noun}."
    :reroutes_line => "A piece was left out, since it would reroute the line."
    :shortens_line => "Nothing was erased, since it would shorten the line."
    :not_empty_grass(post) => "A {post.noun} can only go on empty grass."
  }
}

// This is one step, which can be undone.
pub fn replace_park(park: Park) {
  cancel_stroke()
  if park == @settled { return }
  var history = copy @own_history
  history.record(@settled)
  save(park, history)
}

pub fn copy_day_park() { replace_park(park_saved_for(:day)) }

pub fn undo_step() {
  cancel_stroke()
  var park = copy @settled, history = copy @own_history
  if history.undo(edit park) { save(park, history) }
}

pub fn redo_step() {
  cancel_stroke()
  var park = copy @settled, history = copy @own_history
  if history.redo(edit park) { save(park, history) }
}

fn save(park: Park, take history: undo.History<Park>) {
  (name, drawing) = (venue.save_key(@current, @time), sketch.write(park))
  @steps[(@current, @time)] = Steps { history, led_to: park }
  @saved.change(it => it.sketches[name] = drawing)
}
