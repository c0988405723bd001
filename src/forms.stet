// The dialogs in which things are typed.
import extra/term_ui as ui
import ./app { App }
import ./drafts { InterpreterDraft, MeetingDraft, PauseDraft, SegmentDraft, TeamDraft }
import ./meeting { Kind, Who }
import ./styles

// Draws the open form, if there is one.
pub fn show(edit app: App) {
  title = match (app.form else return) {
    :new_segment(_) => "New segment"
    :segment(_) => "Segment"
    :pause(_) => "Pause"
    :meeting(_) => "Meeting"
    :team(_) => "Interpreters"
  }

  ui.dialog("form", title, width: :fixed(72), () => {
    edit form = app.form else return
    is_entered = match edit form {
      :new_segment(draft) | :segment(draft) => segment_fields(edit draft)
      :pause(draft) => pause_fields(edit draft)
      :meeting(draft) => meeting_fields(edit draft)
      :team(draft) => team_fields(edit draft)
    }

    ui.label(app.mistake, style: styles.alarm)
    styles.hints([("Tab ↑ ↓", "field"), ("Enter", "done"), ("Esc", "cancel")])
    if is_entered or ui.is_pressed(:enter) {
      if app.submit_form() is some(field) { ui.focus(field) }
    }

    if ui.is_pressed(:escape) { app.close_form() }
  })
}

// These return true if Enter is pressed in one of their inputs.

fn segment_fields(edit draft: SegmentDraft) -> Bool {
  var is_entered = false
  input("title", "Title", edit draft.title, edit is_entered)
  labeled("Kind (← →)", () => ui.tabs("kind", Kind.all.map(kind => kind.name), edit draft.kind))
  if draft.is_divided() {
    input("heading", part_label("Heading", draft), edit draft.heading, edit is_entered, "none")
  }

  input(
    "minutes",
    part_label("Minutes", draft),
    edit draft.minutes,
    edit is_entered,
    "not counting looking time",
  )
  input("topic", "Topic", edit draft.topic, edit is_entered, "the same as the title")
  input("slides", part_label("Slides", draft), edit draft.slides, edit is_entered, "none")
  labeled(
    "Unbroken (Space)",
    () => ui.checkbox("unbroken", "no handover inside it", edit draft.is_unbroken),
  )
  is_entered
}

fn part_label(label: Str, draft: SegmentDraft) -> Text {
  if draft.is_divided() { "{label} of part {draft.earlier_parts.size + 1}" } else { label }
}

fn pause_fields(edit draft: PauseDraft) -> Bool {
  var is_entered = false
  ui.label(
    "This divides {draft.part.minutes} min and {draft.part.slides.with_noun("slide", "slides")}."
  )
  input(
    "minutes",
    "Minutes before it",
    edit draft.minutes,
    edit is_entered,
    "not counting looking time",
  )
  input("slides", "Slides before it", edit draft.slides, edit is_entered, "none")
  input("heading", "Heading after it", edit draft.heading, edit is_entered, "none")
  is_entered
}

fn meeting_fields(edit draft: MeetingDraft) -> Bool {
  var is_entered = false
  input("title", "Title", edit draft.title, edit is_entered)
  input("start", "Starts at", edit draft.start, edit is_entered)
  input("seconds", "Seconds per slide", edit draft.seconds_per_slide, edit is_entered)
  input("shortest turn", "Shortest turn", edit draft.shortest_turn, edit is_entered, "in minutes")
  is_entered
}

fn team_fields(edit draft: TeamDraft) -> Bool {
  is_first_entered = interpreter_fields(edit draft.first, :first)
  ui.separator()
  interpreter_fields(edit draft.second, :second) or is_first_entered
}

fn interpreter_fields(edit draft: InterpreterDraft, who: Who) -> Bool {
  var is_entered = false
  input("{who.name} name", "Name", edit draft.name, edit is_entered)
  input("{who.name} turn", "Longest turn (min)", edit draft.longest_turn, edit is_entered)
  input("{who.name} rest", "Shortest rest (min)", edit draft.shortest_rest, edit is_entered)
  is_entered
}

fn input(name: Str, label: Str, edit text: Text, edit is_entered: Bool, placeholder: Str = "") {
  labeled(label, () => if ui.text_input(name, edit text, placeholder) { is_entered = true })
}

fn labeled(label: Str, control: fn()) {
  ui.row(gap: 1, () => {
    ui.label(label, width: :fixed(20))
    control()
  })
}
