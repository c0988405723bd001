// The state of the interface, and what the user can do to it.
import ./drafts { MeetingDraft, SegmentDraft, TeamDraft }
import ./meeting { Meeting, Minutes, Segment, Who, minutes_per_day }
import ./plan { Plan }

// The whole App is copied at each key, so what's large in it is frozen.
pub type App {
  pub readonly plan: Frozen<Plan>,
  // This goes up at each change to the meeting, including an undo.
  pub readonly revision: Int = 0,
  past: List<Version> = [],
  pub selected: Size = 0,
  pub scrolled_to: Place = Place {},
  pub page: Page = :outline,
  pub form: Form? = none,
  // What was wrong with the form when it was last submitted.
  pub readonly mistake: Text = "",
  // A message that stays until the next key.
  pub notice: Text = "",
  pub save_warning: Text? = none,
}
  // Only a new revision is saved, so no change may come without one.
  claim every method {
    @revision > old @revision or (@revision == old @revision and @plan.meeting == old @plan.meeting)
  }

// A place in the outline. `piece` counts screenfuls, in a segment that's taller than the screen.
pub data Place { segment: Size = 0, piece: Size = 0 }

pub table Page | title: Str {
  outline      | "Outline"
  agenda       | "Agenda"
  turns        | "Turn sheet"
}

pub type Form =
  | new_segment(SegmentDraft)
  | segment(SegmentDraft)
  | meeting(MeetingDraft)
  | team(TeamDraft)

data Version { meeting: Frozen<Meeting>, selected: Size }

pub fn App.new(take meeting: Meeting) -> App { App { plan: Frozen.of(Plan.new(meeting)) } }

pub fn App.selected_segment(self) -> Segment? { @plan.meeting.segments.get(@selected) }

// Every change to the meeting comes through here, so that it's planned, saved and can be undone.
fn App.change(edit self, apply: fn(edit Meeting)) {
  var meeting = @plan.meeting
  apply(edit meeting)
  if meeting == @plan.meeting { return }
  @past.push(Version { meeting: Frozen.of(@plan.meeting), selected: @selected })
  @replan(meeting)
}

fn App.replan(edit self, take meeting: Meeting) {
  @plan = Frozen.of(Plan.new(meeting))
  @revision += 1
}

pub fn App.undo(edit self) {
  version = @past.pop() else return @notify("There's nothing to undo.")
  @replan(version.meeting.value)
  @selected = version.selected
}

pub fn App.notify(edit self, message: Str) { @notice = message }

// Changes the selected segment, if there is one.
fn App.change_segment(edit self, apply: fn(edit Segment)) {
  index = @selected
  if @selected_segment() is none { return }
  @change((edit meeting) => apply(edit meeting.segments[index]))
}

pub fn App.toggle_unbroken(edit self) {
  @change_segment((edit segment) => segment.is_unbroken = not segment.is_unbroken)
}

pub fn App.lengthen(edit self, by: Int) {
  segment = @selected_segment() else return
  if not 1 <= segment.minutes() + by <= minutes_per_day {
    return @notify("A segment lasts from 1 to {minutes_per_day} minutes.")
  }

  minutes =
    Minutes.of(segment.parts[0].minutes + by) else return @notify("A part lasts at least a minute.")

  @change_segment((edit changed) => changed.parts[0].minutes = minutes)
}

pub fn App.toggle_prepared(edit self, who: Who) {
  segment = @selected_segment() else return
  @change((edit meeting) => meeting.team.member(who).toggle_prepared(segment.topic))
}

// Swaps the selected segment with the one that's `step` places on, and keeps it selected.
pub fn App.move(edit self, step: Int) {
  from = @selected
  to = from + step
  if not 0 <= to < @plan.meeting.segments.size { return }
  @change((edit meeting) => meeting.segments.swap(from, to))
  @selected = to
}

pub fn App.delete(edit self) {
  index = @selected
  segment = @selected_segment() else return
  @change((edit meeting) => _ = meeting.segments.remove(index))
  @scrolled_to = Place {}  // The segment that takes its place is shown from the top.
  if index > 0 and @selected_segment() is none { @selected = index - 1 }
  @notify("Deleted “{segment.title}”. Press u to undo.")
}

pub fn App.begin_new_segment(edit self) { @form = :new_segment(SegmentDraft {}) }

pub fn App.begin_editing_segment(edit self) {
  @form = :segment(SegmentDraft.of(@selected_segment() else return, 0))
}

pub fn App.begin_editing_meeting(edit self) { @form = :meeting(MeetingDraft.of(@plan.meeting)) }

pub fn App.begin_editing_team(edit self) { @form = :team(TeamDraft.of(@plan.meeting.team)) }

pub fn App.close_form(edit self) {
  @form = none
  @mistake.clear()
}

// Applies the form and closes it. If something is wrong, it stays open, and this returns the name
// of the field to correct.
pub fn App.submit_form(edit self) -> Text? {
  @apply(try @form) catch mistake {
    @mistake = mistake.message
    return mistake.field
  }

  @close_form()
  none
}

fn App.apply(edit self, form: Form) {
  match form {
    :new_segment(draft) => @insert_after_selected(draft.finish())
    :segment(draft) => {
      finished = draft.finish()
      @change_segment((edit segment) => segment = finished)
    }
    :meeting(draft) => {
      finished = draft.finish(@plan.meeting)
      @change((edit meeting) => meeting = finished)
    }
    :team(draft) => {
      finished = draft.finish(@plan.meeting.team)
      @change((edit meeting) => meeting.team = finished)
    }
  }
}

fn App.insert_after_selected(edit self, segment: Segment) {
  index = if @selected_segment() is none { 0 } else { @selected + 1 }
  @change((edit meeting) => meeting.segments.insert(index, copy segment))
  @selected = index
}
