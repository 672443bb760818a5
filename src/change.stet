// An edited configuration, with the scripts that lead to it and back.
import ./config { Config, same_settings }
import ./edits
import ./router { Router }
import ./rules { Rules }
import ./script { Script }

// The configuration that the router has now.
pub type Original { pub readonly text: Text, dialect: Rules, settings: Config }

pub type Change {
  pub readonly edited_text: Text,
  pub readonly apply: Script,
  pub readonly revert: Script,
}

// The planner made a script that doesn't work. That's a bug, and not the user's mistake.
pub data Unverified {}

pub fn Original.parse(text: Str, take dialect: Rules) -> Original {
  claim if succeeds { result.text == text }

  settings = Config.parse(text, dialect)
  Original { text, dialect, settings }
}

pub fn Original.has_settings_of(self, text: Str) -> Bool {
  claim if succeeds {
    result == same_settings(@settings.entries, Config.parse(text, @dialect).entries)
  }

  edits.are_same(@settings.entries, Config.parse(text, @dialect).entries)
}

pub fn Original.change_to(self, edited_text: Str) -> Change {
  claim if succeeds { result.edited_text == edited_text }

  // No script is given out unless the simulated router has run that very text.
  claim if succeeds { @rehearses(result, Config.parse(edited_text, @dialect)) }

  // That is, the script gives the router the edited settings, and its reverse restores the
  // original.
  claim if succeeds {
    Router.new(@settings).after(result.apply.text(), @dialect) returns applied
      and applied.has_settings(Config.parse(edited_text, @dialect))
      and applied.after(result.revert.text(), @dialect) returns reverted
      and reverted.has_settings(@settings)
  }

  // Moving lines whose order doesn't matter produces no commands.
  claim if succeeds
      and same_settings(@settings.entries, Config.parse(edited_text, @dialect).entries) {
    result.apply.text() == "" and result.revert.text() == ""
  }

  edited = Config.parse(edited_text, @dialect)
  proof config.sameness_is_mutual(@settings.entries, edited.entries)
  apply = Script.between(@settings, edited)
  revert = Script.between(edited, @settings)
  planned = Change { edited_text, apply, revert }
  if not @rehearses(planned, edited) { fail Unverified {} }
  planned
}

// Whether a router accepts every command, and has the right settings after each script.
fn Original.rehearses(self, planned: Change, edited: Config) -> Bool {
  applied = Router.new(@settings).after(planned.apply.text(), @dialect) catch _ { return false }
  if not applied.holds(edited) { return false }

  reverted = applied.after(planned.revert.text(), @dialect) catch _ { return false }
  reverted.holds(@settings)
}
