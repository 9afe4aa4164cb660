// Proposes what text that isn't explicit might mean.
//
// A guess is only an explicit spelling, and the grammar reads the parts from that. So each form has
// one parser, a reading can't disagree with its spelling, and a guess that's invalid or in a form
// that isn't enabled drops out there.

import ./forms/paths { PathStyle }
import ./grammar { Options }
import ./ranking { Evidence }

pub data Guess { spelling: Text, evidence: Evidence }

pub fn all(text: Str, options: Options) -> List<Guess> {
  [as_path(text, options.path_style), Guess { spelling: "search:" + text, evidence: :any_text }]
}

fn as_path(text: Str, style: PathStyle) -> Guess {
  evidence: Evidence = if paths.drive_of(text, style) is none { :file_name } else { :drive_letter }
  Guess { spelling: paths.with_mark(text, style), evidence }
}
