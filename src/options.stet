// The command line.
import cli

// Arranges an airport kiosk's check-in screens, and shows how long each kind of traveler spends.
pub data Options {
  file: cli.File,
  sample: Bool,       // if FILE doesn't exist, start with a sample airport
  export: cli.File?,  // where x writes the flow (default: flow.md)
}

pub Options is cli.Cli { file as "FILE", export as "--export OUT" }

pub data Paths { plan: Path, export: Path }

pub fn Options.paths(self) -> Paths {
  Paths { plan: @file.path(), export: if @export is some(file) { file.path() } else { "flow.md" } }
}
