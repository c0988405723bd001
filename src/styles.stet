// The look that the parts of the screen share.
import extra/term_ui as ui
import extra/tui { Run, Style }
import ./meeting { Who }

pub const alarm = Style { color: :red, bold: true }
pub const muted = Style { dim: true }

pub table style_of(who: Who) -> Style {
  :first  => Style { color: :cyan }
  :second => Style { color: :yellow }
}

// Lists keys and what they do. Unlike `ui.key_help`, it wraps, so that every key can be seen.
pub fn hints(keys: [(Str, Str)]) { ui.styled_text(hint_runs(keys)) }

pub fn hint_runs(keys: [(Str, Str)]) -> List<Run> {
  var runs = List<Run>()
  for (key, action) in keys {
    runs.push(Run { text: "{key} ".replace(" ", no_break_space), style: Style { bold: true } })
    runs.push(Run { text: "{action.replace(" ", no_break_space)}  ", style: muted })
  }

  runs
}

const no_break_space = "\u{a0}"
