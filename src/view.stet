// What the screen shows, and what each key does.
import extra/term_ui as ui
import extra/tui
import ./app { App, Showing }
import ./geometry { Cell }
import ./light
import ./messages
import ./picture
import ./plant { Plant }
import ./shears { Shears, Stage }
import ./ticks { day, hour }
import ./vine { leaf_cost, stem_cost }

const frame_time = 33ms
const idle_frame_time = 1s

// A timer that's due goes ahead of a key that's waiting, as it may when the machine wakes. So an
// Enter that comes this soon after the marks have changed was meant for the old ones.
const time_to_see = 200ms

// This runs again after every key or timer, so it changes the state only inside a handler. `tick`
// and `progress` are the time now.
pub fn show(edit app: App, tick: Int, progress: Int) {
  if ui.every("beat", if app.lag > 0 { frame_time } else { idle_frame_time }) { app.keep_up(tick) }

  if app.shown_messages().first()?.number is some(number)
      and ui.after("message {number}", messages.time_to_read) {
    app.messages.remove(number)
  }

  // Until the next beat, the vine may be a tick behind the clock.
  is_live = tick == app.plant().tick and app.mode is not :replaying(_)
  ui.with_size(
    (columns, rows) => show_room(edit app, columns, rows, if is_live { progress } else { 0 })
  )
  ui.label(status(app))
  show_help(app)
  match app.mode {
    :watching => watching_keys(edit app, tick)
    :pinching(_) => pinching_keys(edit app, tick)
    :carrying(_, _) => carrying_keys(edit app, tick)
    :pruning(held) if held.stage is :asking => asking_keys(edit app, tick)
    :pruning(held) => pruning_keys(edit app, tick, held.stage)
    :replaying(showing) => replaying_keys(edit app, showing.is_paused)
  }

  if ui.is_pressed(:char('q'), help: "quit") { ui.quit() }
}

// `key_help` would list the four arrows one by one, and then the shears' keys wouldn't fit.
fn show_help(app: App) {
  if not (app.mode is :pruning(held) and held.stage is not :asking) { return ui.key_help() }
  ui.row(gap: 2, () => {
    ui.styled_text([tui.Run { text: "arrows" }, tui.Run { text: " move", style: ui.theme().muted }])
    ui.key_help()
  })
}

// Centers the picture. If it's too large, this shows a part, which the arrow keys move.
fn show_room(edit app: App, columns: Int, rows: Int, progress: Int) {
  focus = app.chosen_cell() else app.looking_at else middle_of(app.plant())
  left = margin(app.plant().vine.room.columns, columns, focus.column)
  top = margin(app.plant().vine.room.rows, rows, focus.row)
  ui.canvas((edit frame) => {
    drawn = picture.draw(app.shown(), progress, highlight(app))
    paste(drawn, left, top, edit frame)
  })

  if app.chosen_cell() is none and arrow() is some((across, down)) {
    app.looking_at = Cell {
      column: columns / 2 - left + 6 * across,
      row: rows / 2 - top + 3 * down,
    }
  }
}

// `put_row` would drop the spaces at the end of a row, and they're the wall.
fn paste(drawn: tui.Frame, left: Int, top: Int, edit frame: tui.Frame) {
  for row, runs in drawn.runs() {
    var column = left
    for run in runs {
      frame.put(column, top + row, run.text, run.style)
      column += run.text.char_count()
    }
  }
}

fn watching_keys(edit app: App, tick: Int) {
  if ui.is_pressed(:char('p'), help: "pinch a tip") { app.choose_tip(0) }
  if ui.is_pressed(:char('s'), help: "move a stake") { app.choose_stake() }
  if ui.is_pressed(:char('c'), help: "cut it back") { app.take_up_shears() }
  take_back_key(edit app, tick)
  if ui.is_pressed(
    :char('r'),
    help: if has_fresh_cut(app) { "replay" } else { "replay the week" },
  ) {
    // The machine may have slept since the last beat.
    app.keep_up(tick)
    app.start_replay(ui.elapsed())
  }
}

// The help line lists u only then, and shortens other keys' labels to make room.
fn has_fresh_cut(app: App) -> Bool { app.plant().fresh_cut is not none }

fn take_back_key(edit app: App, tick: Int) {
  if ui.is_pressed(:char('u'), help: if has_fresh_cut(app) { "undo cut" } else { "" }) {
    app.take_back(tick)
  }
}

fn replaying_keys(edit app: App, is_paused: Bool) {
  if not is_paused and ui.every("replay", frame_time) { app.play(ui.elapsed()) }
  if ui.is_pressed(:char(' '), help: if is_paused { "play" } else { "pause" }) {
    app.toggle_pause(ui.elapsed())
  }

  if ui.is_pressed(:escape, help: "back to today") or ui.is_pressed(:char('r')) { app.finish() }
}

fn pinching_keys(edit app: App, tick: Int) {
  if ui.is_pressed(:enter, help: "pinch") { app.confirm(tick) }
  if ui.is_pressed(:char('p'), help: "next tip") { app.choose_tip(1) }
  if arrow() is some((columns, rows)) { app.choose_tip(columns + rows) }
  if ui.is_pressed(:escape, help: "cancel") { app.finish() }
}

fn carrying_keys(edit app: App, tick: Int) {
  if ui.is_pressed(:enter, help: "put it down") { app.confirm(tick) }
  if ui.is_pressed(:char('s'), help: "next stake") { app.choose_stake() }
  if arrow() is some((columns, rows)) { app.carry(columns, rows) }
  if ui.is_pressed(:escape, help: "cancel") { app.finish() }
}

fn pruning_keys(edit app: App, tick: Int, stage: Stage) {
  if stage is :unseen and ui.after("marks {app.plant().tick}", time_to_see) { app.ready_shears() }
  (next, back) = if has_fresh_cut(app) {
    ("next", "to fork")
  } else {
    ("next stem", "back to fork")
  }

  if ui.is_pressed(:char('c'), help: next) { app.move_shears(:next_piece) }
  if ui.is_pressed(:char('b'), help: back) { app.move_shears(:toward_root) }
  if ui.is_pressed(:enter, help: "cut") { app.cut(tick) }
  take_back_key(edit app, tick)
  if (arrow() else stride()) is some((columns, rows)) { app.move_shears(:shift(columns, rows)) }
  if ui.is_pressed(:escape, help: "put away") { app.finish() }
}

fn asking_keys(edit app: App, tick: Int) {
  if ui.is_pressed(:char('y'), help: "cut it") { app.cut(tick) }
  if ui.is_pressed(:escape, help: "keep it") { app.ready_shears() }

  // Any other key withdraws the question too. It's passed on, so that q and Ctrl-C still quit.
  ui.on_event(event => {
    if event is :key(_, _) | :paste(_) { app.ready_shears() }
    false
  })
}

// The columns and rows of H, J, K or L.
fn stride() -> (Int, Int)? {
  if ui.is_pressed(:char('H')) { return (-5, 0) }
  if ui.is_pressed(:char('L')) { return (5, 0) }
  if ui.is_pressed(:char('K')) { return (0, -5) }
  if ui.is_pressed(:char('J')) { return (0, 5) }
  none
}

// The columns and rows of an arrow key, or of h, j, k or l.
fn arrow() -> (Int, Int)? {
  if ui.is_pressed(:left) or ui.is_pressed(:char('h')) { return (-1, 0) }
  if ui.is_pressed(:right) or ui.is_pressed(:char('l')) { return (1, 0) }
  if ui.is_pressed(:up) or ui.is_pressed(:char('k')) { return (0, -1) }
  if ui.is_pressed(:down) or ui.is_pressed(:char('j')) { return (0, 1) }
  none
}

fn highlight(app: App) -> picture.Highlight {
  if app.mode is :carrying(_, stake) { return :stake(stake) }
  if app.mode is :pruning(held) { return :shears(held.cell, held.falling(app.plant().vine)) }
  if app.chosen_cell() is some(cell) { :tip(cell) } else { :nothing }
}

fn middle_of(plant: Plant) -> Cell {
  cells = plant.vine.nodes.map(node => node.at.cell())
  Cell {
    column: cells.sum(cell => cell.column) / cells.size,
    row: cells.sum(cell => cell.row) / cells.size,
  }
}

// The gap before the picture, which is negative if its start is scrolled out of sight.
fn margin(size: Int, available: Int, focus: Int) -> Int {
  if size <= available {
    (available - size) / 2
  } else {
    (available / 2 - focus).clamp(available - size, 0)
  }
}

fn status(app: App) -> Text {
  shown = app.shown_messages()
  if not shown.is_empty() { return shown.map(entry => entry.message.words()).join(" ") }

  plant = app.plant()
  if app.save_failed {
    // The shears still work, so their counts and their question can't wait.
    if app.mode is :pruning(held) and held.piece is not none and app.lag <= 0 {
      return "Can't save. {shears_status(plant, held)}"
    }

    return "Can't save the vine. Still trying."
  }

  if app.lag > 0 {
    return "Catching up: {app.lag.ceil_div(day).with_noun("day", "days")} to go"
  }

  if app.mode is :replaying(showing) {
    return "Replay {timeline(showing)} {date(showing.replay.plant)}"
  }

  if app.mode is :pinching(_) { return "Choose a tip with the arrow keys." }
  if app.mode is :carrying(_, _) {
    return "Carry the stake with the arrow keys. It drops onto what's below."
  }

  if app.mode is :pruning(held) { return shears_status(plant, held) }
  if app.lag < 0 {
    return "The clock has gone back. The vine is waiting for it."
  }

  leaves = plant.vine.leaf_count().with_noun("leaf", "leaves")
  "{date(plant)} · {leaves} · {plant.tips.size.with_noun("tip", "tips")} · energy {gauge(plant)}"
}

fn shears_status(plant: Plant, held: Shears) -> Text {
  piece = held.piece else {
    if shears.choices(plant.vine, held.cell).is_empty() { return "There's no stem here." }
    return "Nothing is chosen. Move the shears, or press c."
  }

  fall = shears.fall(plant, piece)
  if not fall.is_allowed { return "{fall.counts()}: too few leaves would be left." }
  match held.stage {
    :ready | :unseen => "{fall.counts()} would fall."
    :asking => "Cut over half of the vine: {fall.counts()}? (y/n)"
    :held_back => "Not cut: it has changed. Now {fall.counts()} would fall."
  }
}

fn timeline(showing: Showing) -> Text {
  done = 21 * (showing.replay.plant.tick - showing.first) / max(showing.last - showing.first, 1)
  "━".repeat(done) + "┄".repeat(21 - done)
}

fn date(plant: Plant) -> Text {
  days = plant.tick.floor_div(day) - plant.planted.floor_div(day) + 1
  weather = light.weather(plant.seed, plant.tick).name
  match plant.tick.floor_mod(day) / hour {
    6..=11 => "Day {days}, {weather} morning"
    12..=16 => "Day {days}, {weather} afternoon"
    17..=19 => "Day {days}, {weather} evening"
    else => "Day {days}, night"
  }
}

// Each full mark is enough to feed one tip.
fn gauge(plant: Plant) -> Text {
  full = min(plant.vine.stored / (stem_cost + leaf_cost), 6)
  "●".repeat(full) + "○".repeat(6 - full)
}
