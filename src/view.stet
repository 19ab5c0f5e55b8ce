// What the screen shows, and what each key does.
import extra/term_ui as ui
import extra/tui { Run, Style }
import ./app { App }
import ./chart
import ./chart_rows { Marks, Row }
import ./feedback
import ./history { History }
import ./round { Round }

const scrollbar_width = 1

pub fn show(edit state: App) {
  ui.column(padding: (1, 0), () => {
    score_line(state.current)
    ui.separator()
    ui.with_size((columns, _) => chart_area(state, columns))
    ui.separator()
    if state.phase is :finished { results(edit state) } else { answer_area(edit state) }
  })

  if state.phase is :giving_up { give_up_dialog(edit state) }
}

fn score_line(current: Round) {
  score = current.score()
  ui.row(gap: 2, () => {
    ui.label(current.list.value.title(chart.root), style: Style { bold: true })
    if current.is_drill {
      ui.label("drill", style: Style { color: :cyan, bold: true }, width: :fixed(5))
    }

    ui.progress_bar(score.named, score.total, style: chart_rows.recalled)
    tally = "{score.named}/{score.total}"
    ui.label(tally, style: Style { bold: true }, width: :fixed(tally.size))
  })
}

fn chart_area(state: App, columns: Size) {
  marks = Marks {
    lit: Set.of(state.lit()),
    reveals_all: state.phase is :finished,
    came_last: Set.of(state.last_groups),
    always_last: Set.of(state.always_last()),
  }

  rows = chart_rows.lay_out(state.current, marks, max(columns - scrollbar_width, 0))
  ui.scroll_list("chart", rows.size, takes_focus: marks.reveals_all, index => {
    ui.styled_text(rows[index].runs, wraps: false)
  })

  if ui.has_changed("answers", "{state.answers.size}") and state.place_to_show() is some(entry) {
    bring_into_view(rows, entry)
  }

  hinted = state.current.hinted
  if ui.has_changed("hints", "{hinted.size}") and hinted.keys().last() is some(entry) {
    bring_into_view(rows, entry)
  }

  if ui.has_changed("revealed", "{marks.reveals_all}") { ui.scroll_to("chart", 0) }
}

fn bring_into_view(rows: [Row], entry: chart.NodeId) {
  index = rows.find_where(row => row.entries.has(entry)) else panic("every target has a row")
  (first, end) = ui.visible_items("chart")
  if not (first <= index < end) { ui.scroll_to("chart", max(index - (end - first) / 2, 0)) }
}

fn answer_area(edit state: App) {
  if state.is_out_of_hints {
    ui.label("No more hints.")
  } else if state.latest is some(outcome) {
    ui.styled_text([feedback.on(outcome, state.current)], wraps: false)
  } else {
    ui.label("Name them all, in any order. Numbered ones can go together, as in 1-5.")
  }

  ui.row(gap: 1, () => {
    prompt = if state.current.question is some(open) { "{open.asked} ›" } else { "›" }
    ui.label(prompt, style: Style { color: :yellow, bold: true }, width: :at_most(36))
    if ui.text_input("answer", edit state.typed, history: state.answers) { state.submit() }
  })

  if ui.is_pressed(:tab) { state.take_hint() }
  if ui.is_pressed(:escape) { state.escape() }
  escape_does = if state.is_mid_answer() { "clear" } else { "give up" }
  key_hints("Enter answer · Tab hint · ↑ earlier answer · PgUp PgDn scroll · Esc {escape_does}")
}

fn give_up_dialog(edit state: App) {
  ui.dialog("give up", "Give up and see what you forgot?", () => {
    if ui.is_pressed(:char('y'), help: "give up") { state.finish() }
    if ui.is_pressed(:char('n'), help: "keep going") or ui.is_pressed(:escape) {
      state.phase = :playing
    }

    ui.key_help()
  })
}

fn results(edit state: App) {
  score = state.current.score()
  if score.is_complete() {
    ui.label("You named all {score.total}!", style: Style { ..chart_rows.recalled, bold: true })
  } else {
    ui.styled_text([
      Run { text: "{score.named} named", style: chart_rows.recalled },
      Run { text: ", " },
      Run { text: "{score.total - score.named} forgotten", style: chart_rows.forgotten },
    ])
  }

  group_line("▽ Came last", state.last_groups, state.current.list.value, chart_rows.late)
  history_lines(state)
  final_keys(edit state)
}

fn final_keys(edit state: App) {
  has_forgotten = not state.current.score().is_complete()
  is_drill = state.current.is_drill
  if has_forgotten and ui.is_pressed(:char('d')) { state.drill_forgotten() }
  if ui.is_pressed(:char('r')) { state.play_again() }
  if is_drill and ui.is_pressed(:char('a')) { state.play_whole_round() }
  if ui.is_pressed(:char('q')) { ui.quit() }

  drill = if has_forgotten { "d drill forgotten · " } else { "" }
  again = if is_drill { "r repeat · a whole round" } else { "r play again" }
  key_hints("↑ ↓ PgUp PgDn scroll · {drill}{again} · q quit")
}

fn history_lines(state: App) {
  match state.record {
    :unsaved => {}
    :failed(reason) => ui.text("This round wasn't saved: {reason}", style: Style { color: :red })
    :saved(past, weak) => {
      if not state.current.is_drill { recent_round_lines(past, state.current.list.value) }
      if weak > 0 { weak_line(weak) }
    }
  }
}

fn recent_round_lines(past: History, list: chart.Chart) {
  if past.rounds.size == 1 {
    ui.label("Play again to see which groups always come last.")
    return
  }

  heading = "▼ Always last ({past.recent().size} rounds)"
  group_line(heading, past.always_last(), list, chart_rows.always_late)
  scores = past.recent().map(played => "{played.named}").join(" → ")
  ui.label("Recent scores: {scores}")
}

fn weak_line(weak: Size) {
  (verb, pronoun) = if weak == 1 { ("is", "it") } else { ("are", "them") }
  ui.label("{weak} {verb} weak in the whole list. Start with --weak to drill {pronoun}.")
}

// The chart marks each of these groups too, so it's no loss if the line is cut short.
fn group_line(heading: Str, groups: [chart.NodeId], list: chart.Chart, style: Style) {
  if groups.is_empty() { return }
  titles = groups.map(group => list.title(group)).join(", ")
  ui.label("{heading}: {titles}", style: style)
}

fn key_hints(hints: Str) { ui.label(hints, style: chart_rows.muted) }
