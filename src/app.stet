// The state of the interface, and what the user can do to it.
import ./drafts { MeetingDraft, PauseDraft, SegmentDraft, TeamDraft }
import ./meeting { Meeting, Minutes, Pause, Segment, Who, minutes_per_day }
import ./plan { Plan }
import ./timeline { Slot }
import ./wording

// The whole App is copied at each key, so what's large in it is frozen.
pub type App {
  pub readonly plan: Frozen<Plan>,
  // This goes up at each change to the meeting, including an undo.
  pub readonly revision: Int = 0,
  past: List<Version> = [],
  // One of the plan's slots, and so a part or an undivided segment.
  pub selected: Size = 0,
  pub scrolled_to: Place = Place {},
  pub page: Page = :outline,
  pub form: Form? = none,
  // What was wrong with the form when it was last submitted.
  pub readonly mistake: Text = "",
  // A message that stays until the next key.
  pub notice: Text = "",
  pub save_warning: Text? = none,
}
  // Only a new revision is saved, so no change may come without one.
  claim every method {
    @revision > old @revision or (@revision == old @revision and @plan.meeting == old @plan.meeting)
  }

// A place in the outline. `piece` counts screenfuls, in a slot that's taller than the screen.
pub data Place { slot_index: Size = 0, piece: Size = 0 }

pub table Page | title: Str {
  outline      | "Outline"
  agenda       | "Agenda"
  turns        | "Turn sheet"
}

pub type Form =
  | new_segment(SegmentDraft)
  | segment(SegmentDraft)
  | pause(PauseDraft)
  | meeting(MeetingDraft)
  | team(TeamDraft)

data Version { meeting: Frozen<Meeting>, selected: Size }

pub fn App.new(take meeting: Meeting) -> App { App { plan: Frozen.of(Plan.new(meeting)) } }

fn App.selected_slot(self) -> Slot? { @plan.slots.get(@selected) }

pub fn App.selected_segment(self) -> Segment? {
  @plan.meeting.segments[(try @selected_slot()).segment]
}

// Selects a part, and shows it from the top.
fn App.select(edit self, segment: Size, part: Size) {
  @selected = @plan.first_slot_index(segment) + part
  @scrolled_to = Place {}
}

// Every change to the meeting comes through here, so that it's planned, saved and can be undone.
fn App.change(edit self, apply: fn(edit Meeting)) {
  var meeting = @plan.meeting
  apply(edit meeting)
  if meeting == @plan.meeting { return }
  @past.push(Version { meeting: Frozen.of(@plan.meeting), selected: @selected })
  @replan(meeting)
}

fn App.replan(edit self, take meeting: Meeting) {
  @plan = Frozen.of(Plan.new(meeting))
  @revision += 1
}

pub fn App.undo(edit self) {
  version = @past.pop() else return @notify("There's nothing to undo.")
  @replan(version.meeting.value)
  @selected = version.selected
}

pub fn App.notify(edit self, message: Str) { @notice = message }

// Changes the selected segment, if there is one.
fn App.change_segment(edit self, apply: fn(edit Segment)) {
  slot = @selected_slot() else return
  @change((edit meeting) => apply(edit meeting.segments[slot.segment]))
}

pub fn App.toggle_unbroken(edit self) {
  @change_segment((edit segment) => segment.is_unbroken = not segment.is_unbroken)
}

pub fn App.lengthen(edit self, by: Int) {
  segment = @selected_segment() else return
  if not 1 <= segment.minutes() + by <= minutes_per_day {
    return @notify("A segment lasts from 1 to {minutes_per_day} minutes.")
  }

  index = @plan.slots[@selected].part
  minutes = Minutes.of(segment.parts[index].minutes + by)
    else return @notify("A part lasts at least a minute.")

  // allow(slow-guard): it adds up one segment's parts, once for each key.
  @change_segment((edit changed) => changed.parts[index].minutes = minutes)
}

pub fn App.toggle_prepared(edit self, who: Who) {
  segment = @selected_segment() else return
  @change((edit meeting) => meeting.team.member(who).toggle_prepared(segment.topic))
}

// Swaps the selected segment with the one that's `step` places on, and keeps its part selected.
pub fn App.move(edit self, step: Int) {
  from = @selected_slot() else return
  to = from.segment + step
  if not 0 <= to < @plan.meeting.segments.size { return }
  @change((edit meeting) => meeting.segments.swap(from.segment, to))
  @select(to, from.part)
}

// Deletes the selected part, or the segment if it's undivided.
pub fn App.delete(edit self) {
  slot = @selected_slot() else return
  segment = @selected_segment() else return
  title = wording.title(@plan.value, @selected)
  if segment.is_divided() {
    @change_segment((edit changed) => changed = changed.without_part(slot.part))
    @select(slot.segment, min(slot.part, segment.parts.size - 2))
  } else {
    @change((edit meeting) => _ = meeting.segments.remove(slot.segment))
    @scrolled_to = Place {}  // The segment that takes its place is shown from the top.
    if @selected > 0 and @selected_slot() is none { @selected -= 1 }
  }

  @notify("Deleted “{title}”. Press u to undo.")
}

// Removes the pause before the selected part.
pub fn App.join(edit self) {
  slot = @selected_slot() else return
  if slot.part == 0 { return @notify("There's no pause before this to remove.") }
  @change_segment((edit segment) => segment = segment.without_pause_before(slot.part))
  @select(slot.segment, slot.part - 1)
}

pub fn App.begin_pause(edit self) {
  segment = @selected_segment() else return
  part = segment.parts[@plan.slots[@selected].part]
  if segment.kind is :reading { return @notify("Silent reading has no parts.") }
  if part.minutes == 1 {
    return @notify("This is only a minute long, and each side of a pause needs one.")
  }

  @form = :pause(PauseDraft { part })
}

pub fn App.begin_new_segment(edit self) { @form = :new_segment(SegmentDraft {}) }

pub fn App.begin_editing_segment(edit self) {
  slot = @selected_slot() else return
  @form = :segment(SegmentDraft.of(@plan.segment_in(@selected), slot.part))
}

pub fn App.begin_editing_meeting(edit self) { @form = :meeting(MeetingDraft.of(@plan.meeting)) }

pub fn App.begin_editing_team(edit self) { @form = :team(TeamDraft.of(@plan.meeting.team)) }

pub fn App.close_form(edit self) {
  @form = none
  @mistake.clear()
}

// Applies the form and closes it. If something is wrong, it stays open, and this returns the name
// of the field to correct.
pub fn App.submit_form(edit self) -> Text? {
  @apply(try @form) catch mistake {
    @mistake = mistake.message
    return mistake.field
  }

  @close_form()
  none
}

fn App.apply(edit self, form: Form) {
  match form {
    :new_segment(draft) => @insert_after_selected(draft.finish())
    :segment(draft) => {
      finished = draft.finish()
      @change_segment((edit segment) => segment = finished)
    }
    :pause(draft) => @mark_pause(draft.finish())
    :meeting(draft) => {
      finished = draft.finish(@plan.meeting)
      @change((edit meeting) => meeting = finished)
    }
    :team(draft) => {
      finished = draft.finish(@plan.meeting.team)
      @change((edit meeting) => meeting.team = finished)
    }
  }
}

fn App.insert_after_selected(edit self, segment: Segment) {
  index = if @selected_slot() is some(slot) { slot.segment + 1 } else { 0 }
  @change((edit meeting) => meeting.segments.insert(index, copy segment))
  @select(index, 0)
}

fn App.mark_pause(edit self, pause: Pause) {
  slot = @plan.slots[@selected]
  @change_segment((edit segment) => segment = segment.with_pause(slot.part, pause))
  @select(slot.segment, slot.part + 1)
}
