// The state of the interface, and what the user can do to it.
import ./drafts { MeetingDraft, PauseDraft, SegmentDraft, TeamDraft }
import ./meeting { Meeting, Minutes, Part, Pause, Segment, Who, minutes_per_day }
import ./plan { Plan }
import ./wording

// The whole App is copied at each key, so what's large in it is frozen.
pub type App {
  pub readonly plan: Frozen<Plan>,
  // This goes up at each change to the meeting, including an undo.
  pub readonly revision: Int = 0,
  past: List<Version> = [],
  // The index of one of the plan's slots. To act on it, use `selection`.
  pub selected: Size = 0,
  pub scrolled_to: Place = Place {},
  pub page: Page = :outline,
  pub form: Form? = none,
  // What was wrong with the form when it was last submitted.
  pub readonly mistake: Text = "",
  // A message that stays until the next key.
  pub notice: Text = "",
  pub save_warning: Text? = none,
}
  // Only a new revision is saved, so no change may come without one.
  claim every method {
    @revision > old @revision or (@revision == old @revision and @plan.meeting == old @plan.meeting)
  }

// A place in the outline. `piece` counts screenfuls, in a slot that's taller than the screen.
pub data Place { slot_index: Size = 0, piece: Size = 0 }

pub table Page | title: Str {
  outline      | "Outline"
  agenda       | "Agenda"
  turns        | "Turn sheet"
}

pub type Form =
  | new_segment(SegmentDraft)
  | segment(SegmentDraft)
  | pause(PauseDraft)
  | meeting(MeetingDraft)
  | team(TeamDraft)

data Version { meeting: Frozen<Meeting>, selected: Size }

pub fn App.new(take meeting: Meeting) -> App { App { plan: Frozen.of(Plan.new(meeting)) } }

// The selected part or undivided segment, and where it is.
pub data Selection {
  slot_index: Size,
  segment_index: Size,
  segment: Segment,
  part_index: Size,
  part: Part,
}

// Returns none if the outline is empty.
pub fn App.selection(self) -> Selection? {
  slot = try @plan.slots.get(@selected)
  Selection {
    slot_index: @selected,
    segment_index: slot.segment,
    segment: @plan.segment_in(@selected),
    part_index: slot.part,
    part: @plan.part_in(@selected),
  }
}

// Selects a slot, and shows it from the top.
fn App.select(edit self, slot_index: Size) {
  @selected = slot_index
  @scrolled_to = Place {}
}

// Every change to the meeting comes through here, so that it's planned, saved and can be undone.
fn App.change(edit self, apply: fn(edit Meeting)) {
  var meeting = @plan.meeting
  apply(edit meeting)
  if meeting == @plan.meeting { return }
  @past.push(Version { meeting: Frozen.of(@plan.meeting), selected: @selected })
  @replan(meeting)
}

fn App.replan(edit self, take meeting: Meeting) {
  @plan = Frozen.of(Plan.new(meeting))
  @revision += 1
}

pub fn App.undo(edit self) {
  version = @past.pop() else return @notify("There's nothing to undo.")
  @replan(version.meeting.value)

  // Unlike `select`, this leaves a tall segment scrolled to where it was.
  @selected = version.selected
}

pub fn App.notify(edit self, message: Str) { @notice = message }

fn App.replace_segment(edit self, selection: Selection, segment: Segment) {
  @change((edit meeting) => meeting.segments[selection.segment_index] = segment)
}

pub fn App.toggle_unbroken(edit self) {
  selection = @selection() else return
  is_unbroken = not selection.segment.is_unbroken
  @replace_segment(selection, Segment { ..selection.segment, is_unbroken })
}

pub fn App.lengthen(edit self, by: Int) {
  selection = @selection() else return
  if not 1 <= selection.segment.minutes() + by <= minutes_per_day {
    return @notify("A segment lasts from 1 to {minutes_per_day} minutes.")
  }

  minutes =
    Minutes.of(selection.part.minutes + by) else return @notify("A part lasts at least a minute.")

  var segment = copy selection.segment

  // allow(slow-guard): it adds up one segment's parts, once for each key.
  segment.parts[selection.part_index].minutes = minutes
  @replace_segment(selection, segment)
}

pub fn App.toggle_prepared(edit self, who: Who) {
  selection = @selection() else return
  @change((edit meeting) => meeting.team.member(who).toggle_prepared(selection.segment.topic))
}

// Swaps the selected segment with the one that's `step` places on, and keeps its part selected.
pub fn App.move(edit self, step: Int) {
  selection = @selection() else return
  to = selection.segment_index + step
  if not 0 <= to < @plan.meeting.segments.size { return }
  @change((edit meeting) => meeting.segments.swap(selection.segment_index, to))
  @select(@plan.slot_index_of(to, selection.part_index))
}

// Deletes the selected part, or the segment if it's undivided.
pub fn App.delete(edit self) {
  selection = @selection() else return
  title = wording.title(@plan.value, selection.slot_index)
  if selection.segment.is_divided() {
    rest = selection.segment.without_part(selection.part_index)
    @replace_segment(selection, rest)
    part_index = min(selection.part_index, rest.parts.size - 1)
    @select(@plan.slot_index_of(selection.segment_index, part_index))
  } else {
    @change((edit meeting) => _ = meeting.segments.remove(selection.segment_index))
    @select(
      if @plan.slots.is_empty() { 0 } else { min(selection.slot_index, @plan.slots.size - 1) }
    )
  }

  @notify("Deleted “{title}”. Press u to undo.")
}

// Removes the pause before the selected part.
pub fn App.join(edit self) {
  selection = @selection() else return
  if selection.part_index == 0 { return @notify("There's no pause before this to remove.") }
  @replace_segment(selection, selection.segment.without_pause_before(selection.part_index))
  @select(selection.slot_index - 1)
}

pub fn App.begin_pause(edit self) {
  selection = @selection() else return
  if selection.segment.kind is :reading { return @notify("Silent reading has no parts.") }
  if selection.part.minutes == 1 {
    return @notify("This is only a minute long, and each side of a pause needs one.")
  }

  @form = :pause(PauseDraft { part: selection.part })
}

pub fn App.begin_new_segment(edit self) { @form = :new_segment(SegmentDraft {}) }

pub fn App.begin_editing_segment(edit self) {
  selection = @selection() else return
  @form = :segment(SegmentDraft.of(selection.segment, selection.part_index))
}

pub fn App.begin_editing_meeting(edit self) { @form = :meeting(MeetingDraft.of(@plan.meeting)) }

pub fn App.begin_editing_team(edit self) { @form = :team(TeamDraft.of(@plan.meeting.team)) }

pub fn App.close_form(edit self) {
  @form = none
  @mistake.clear()
}

// Applies the form and closes it. If something is wrong, it stays open, and this returns the name
// of the field to correct.
pub fn App.submit_form(edit self) -> Text? {
  @apply(try @form) catch mistake {
    @mistake = mistake.message
    return mistake.field
  }

  @close_form()
  none
}

fn App.apply(edit self, form: Form) {
  match form {
    :new_segment(draft) => @insert_after_selected(draft.finish())
    :segment(draft) => @replace_segment(@selection_for_form(), draft.finish())
    :pause(draft) => @mark_pause(draft.finish())
    :meeting(draft) => {
      finished = draft.finish(@plan.meeting)
      @change((edit meeting) => meeting = finished)
    }
    :team(draft) => {
      finished = draft.finish(@plan.meeting.team)
      @change((edit meeting) => meeting.team = finished)
    }
  }
}

fn App.selection_for_form(self) -> Selection {
  @selection() else panic("a part's form only opens on a selected part, which stays selected")
}

fn App.insert_after_selected(edit self, segment: Segment) {
  segment_index = if @selection() is some(selection) { selection.segment_index + 1 } else { 0 }
  @change((edit meeting) => meeting.segments.insert(segment_index, copy segment))
  @select(@plan.slot_index_of(segment_index, 0))
}

fn App.mark_pause(edit self, pause: Pause) {
  selection = @selection_for_form()
  @replace_segment(selection, selection.segment.with_pause(selection.part_index, pause))
  @select(selection.slot_index + 1)
}
